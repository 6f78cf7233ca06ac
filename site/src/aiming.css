.fan { fill: #fffbea; fill-opacity: 0.35; stroke: #fffbea; stroke-width: 16; stroke-linejoin: round }
.ghost-cable { stroke: #26313a; stroke-opacity: 0.7; stroke-width: 36; stroke-linecap: round; stroke-dasharray: 90 100 }
.ghost-cable.bad { stroke: #c62f22 }
.ghost-post { fill: #fffbea; stroke: #26313a; stroke-width: 30; opacity: 0.8 }
.gained { fill: #ffd83d; fill-opacity: 0.55; stroke: #ffd83d; stroke-width: 34 }
.ring { fill: none; stroke: #26313a; stroke-width: 22 }
