<style>
text { font: 14px sans-serif; fill: #22272e }
.headline { font-size: 24px; font-weight: bold }
.note { fill: #57606a }
.name { font-size: 12px; font-weight: bold; text-anchor: middle }
.name { stroke: #fff; stroke-opacity: 0.8; stroke-width: 3; stroke-linejoin: round; paint-order: stroke }
.edge { fill: none; stroke: #22272e; stroke-width: 2; stroke-linejoin: round }
.contour { stroke: #22272e; stroke-opacity: 0.35; stroke-width: 0.8 }
.stroke-low { stroke: #c4161c; stroke-width: 2 }
.stroke-high { stroke: #1146c4; stroke-width: 2 }
.support { fill: #fff; stroke: #22272e; stroke-width: 1.5 }
.touching { fill: #22272e; stroke: #fff }
.bottomed-out { fill: #c4161c }
.lost { fill: #1146c4 }
.bottomed-out, .lost { stroke: #fff; stroke-width: 1.5; stroke-linejoin: round }
</style>
