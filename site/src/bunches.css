.stranded circle { fill: #c62f22; stroke: #fffbea; stroke-width: 26 }
.stranded path { stroke: #fff; stroke-width: 34; stroke-linecap: round }
.hat { fill: #f6e3a8; stroke: #8a6a24; stroke-width: 12 }
.crown { fill: #e6c670; stroke: #b0462e; stroke-width: 14 }
.crate { fill: #ffd83d; stroke: #8a5a22; stroke-width: 26 }
.tally { fill: #26313a }
text { fill: #ffd83d; font-size: 260px; font-weight: 700; text-anchor: middle }
