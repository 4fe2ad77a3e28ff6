<style>
text { font-family: Georgia, 'DejaVu Serif', serif; font-size: 14px; fill: #3a352e }
.title { font-size: 27px; fill: #211e1a }
.caption { font-size: 17px; font-style: italic }
.unknown { font: bold 14px sans-serif; text-anchor: middle; fill: #6b665d }
.paper { fill: #fbf8f1 }
.mortar { fill: #cfccc6; stroke: #cfccc6; stroke-width: .5 }
.tiles { stroke: #2a2520; stroke-opacity: .16; stroke-width: .8 }
.filled { fill-opacity: .6 }
.voted { stroke: #fff; stroke-width: 1 }
.halo, .disputed, .edge, .patch { fill: none; vector-effect: non-scaling-stroke }
.halo { stroke: #fff; stroke-width: 4.5 }
.disputed { stroke: #f0145a; stroke-width: 2.5 }
.edge { stroke: #211e1a; stroke-width: 1.5; stroke-dasharray: 2 3 }
.veil { fill: #fbf8f1; fill-opacity: .62 }
.patch { stroke: #211e1a; stroke-width: 2.5; stroke-linecap: square }
.mirror { stroke: #12407a }
.glide { stroke: #0a7a52 }
.quarter-turn, .half-turn { stroke: #211e1a; stroke-width: .6 }
.quarter-turn { fill: #ffc12e }
.half-turn { fill: #fff }
</style>
