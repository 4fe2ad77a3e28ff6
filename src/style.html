<style>
text { font-family: Georgia, 'DejaVu Serif', serif; font-size: 14px; fill: #3a352e }
.title { font-size: 27px; fill: #211e1a }
.caption { font-size: 17px; font-style: italic }
.unknown { font: bold 14px sans-serif; text-anchor: middle; fill: #8d8577 }
.paper { fill: #fbf8f1 }
.tiles { stroke: #2a2520; stroke-opacity: .16; stroke-width: .8 }
.filled { fill-opacity: .6 }
.voted { stroke: #fff; stroke-width: 1 }
.halo, .disputed, .edge { fill: none; vector-effect: non-scaling-stroke }
.halo { stroke: #fff; stroke-width: 4.5 }
.disputed { stroke: #f0145a; stroke-width: 2.5 }
.edge { stroke: #211e1a; stroke-width: 1.5; stroke-dasharray: 2 3 }
</style>
