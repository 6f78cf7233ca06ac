.stage { position: relative; overflow: hidden; border-radius: 14px; box-shadow: 0 6px 30px #0005 }
.map { display: block; width: 100%; touch-action: none; user-select: none; cursor: crosshair }
.map > :global(*) { pointer-events: none }
.over-cable { cursor: grab }
