.stage { position: relative; overflow: hidden; border-radius: 14px }
.map { display: block; width: 100%; touch-action: none; user-select: none; cursor: crosshair }

/* With a cursor of their own, the shapes aren't all restyled whenever the map's cursor changes. */
.map > :global(*) { pointer-events: none; cursor: auto }
.over-cable { cursor: grab }
.foreman { --tracing: #7a2bd1 }
.stage:has(.map:focus-visible) { outline: 3px solid var(--banana) }
.map { outline: none }

/* The zoom buttons stand over the road, where they hide no plants. */
.stage > :global(div) { inset: 0.4rem auto auto 0.4rem; flex-direction: column }
.whole :global(button[aria-disabled=true]) { display: none }
