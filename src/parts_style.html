<style>
.border { fill: none; vector-effect: non-scaling-stroke; stroke: #7a1fd1; stroke-width: 2; stroke-linecap: square }
.elsewhere { fill: #e4e0d7 }
.here { fill: #9a5fd6; stroke: #9a5fd6; stroke-width: .5; vector-effect: non-scaling-stroke }
.rule { stroke: #cfccc6 }
.leader { stroke: #5a179c; stroke-width: 1; marker-start: url(#arrow) }
.name { font-size: 15px; font-weight: bold; fill: #5a179c; stroke: #fbf8f1; stroke-width: 4; paint-order: stroke }
</style>
<marker id="arrow" orient="auto" overflow="visible"><path d="M-1 0l10-4v8z" fill="#5a179c" stroke="#fff"/></marker>
