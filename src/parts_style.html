<style>
.border { fill: none; vector-effect: non-scaling-stroke; stroke: #7a1fd1; stroke-width: 2; stroke-linecap: square }
.leader { stroke: #211e1a; stroke-width: 1; fill: #211e1a }
.name { font-size: 15px; font-weight: bold; fill: #5a179c; stroke: #fbf8f1; stroke-width: 4; paint-order: stroke }
</style>
