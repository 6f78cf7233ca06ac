.marks { --gone: #8a4500; --new: #0b57c9; fill: none; stroke-linecap: round }

.faded { stroke: #fffbea; stroke-opacity: 0.65; stroke-width: 84 }
.edge { stroke: #fffbea; stroke-width: 96 }
.cross { stroke: var(--gone); stroke-width: 46 }

.rails { stroke: var(--new) }
.hollow { stroke: #fff }

.old-post circle { fill: var(--gone) }
.new-post circle { fill: var(--new) }
:is(.old-post, .new-post) > * { stroke: #fff; stroke-width: 36 }
