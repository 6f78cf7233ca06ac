.reach { fill: #8fd060; opacity: 0.55 }
.carry { stroke: #5b3d14; stroke-opacity: 0.55; stroke-width: 22; stroke-linecap: round; stroke-dasharray: 0 58 }

.span { --steel: #26313a; stroke-linecap: round }
.span.closed { --steel: #c62f22 }
.shadow { stroke: #2b3a12; stroke-opacity: 0.2; stroke-width: 50 }
.casing { stroke: #fffbea; stroke-width: 84 }
.cable { stroke: var(--steel); stroke-width: 42 }
.closed .cable { stroke-dasharray: 110 110 }
.trestle rect { fill: #c98f4a; stroke: #6b4318; stroke-width: 22 }
.trestle path { stroke: #6b4318; stroke-width: 200; stroke-linecap: butt; stroke-dasharray: 10 52 }
.arrow { fill: var(--steel); stroke: #fffbea; stroke-width: 34; stroke-linejoin: round; paint-order: stroke }

.post { fill: #fffbea; stroke: #26313a; stroke-width: 36 }
.dock .post { fill: #cf5b3c }
.halo { fill: none }
.selected .post { fill: #ffd83d }
.selected .halo { fill: #ffd83d55; stroke: #fffbea; stroke-width: 26 }

.tag { fill: #26313a }
.tag.bad { fill: #c62f22 }
.tag text { fill: #fff; font-size: 185px; font-weight: 600; text-anchor: middle }

.tracing { stroke: var(--tracing, #26313a66); stroke-width: 56; stroke-linecap: round; stroke-dasharray: 0 110 }
