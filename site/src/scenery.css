.field { fill: #dcd9a2 }
.tuft { fill: none; stroke: #b9bd78; stroke-width: 12; stroke-linecap: round }
.pebble { stroke: #c8c088; stroke-width: 34; stroke-linecap: round }
.soil { stroke: #cbb984; stroke-opacity: 0.6; stroke-width: 680; stroke-linecap: round }
.road { stroke: #e9d8ae; stroke-width: 340 }
.ruts { stroke: #d3bd8c; stroke-width: 36 }

.bank, .water, .ripples { fill: none; stroke-linecap: round }
.bank { stroke: #8f7d52 }
.water { stroke: #4fa6bd; stroke-width: 140 }
.ripples { stroke: #bfe9f0; stroke-width: 18; stroke-dasharray: 0 120 150 260 70 300 }

.shade { fill: #2b3a12; fill-opacity: 0.12 }
.plant { color: #7ba047 }
.plant.reached { color: #1d7d3d }
.waiting { fill: #e4572e; stroke: #fff8e6; stroke-width: 20 }

.yard { fill: #e9d8ae }
.roof { fill: #cf5b3c }
.roof-shaded { fill: #b0462e }
.ribs { stroke: #5c1f12; stroke-opacity: 0.22; stroke-dasharray: 14 66 }
.ridge { stroke: #f0a488; stroke-width: 26 }

.scale path { fill: none; stroke: #4c4a26; stroke-width: 22 }
.scale text { fill: #4c4a26; font-size: 170px; text-anchor: middle }

.invitation path { fill: none; stroke: #26313a; stroke-width: 42; stroke-linecap: round; stroke-linejoin: round }
.invitation text { fill: #26313a; stroke: #fffbea; stroke-width: 60; stroke-linejoin: round; paint-order: stroke; font-size: 220px; font-weight: 700 }

.cab { fill: #2f6fb0 }
.windshield { stroke: #bfe9f0; stroke-width: 50; stroke-linecap: round }
.trailer { fill: #fffbea; stroke: #b9ad88; stroke-width: 14 }
.truck.leaving { translate: 0 -8000px; transition: translate 2.5s 0.3s ease-in }

@media (prefers-reduced-motion: reduce) {
  .truck.leaving { transition: none }
}
