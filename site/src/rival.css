.stars { color: #cfc8a8; letter-spacing: 0.05em; white-space: nowrap }
.earned { color: #e09b00 }

.targets { display: grid; align-content: center; gap: 0.3rem; min-height: 5rem }
p { margin: 0 }
.quote { display: flex; align-items: center; justify-content: space-between; gap: 0.25rem }
ul { display: grid; grid-template-columns: repeat(3, 1fr); margin: 0; padding: 0; list-style: none }
li { display: grid; margin: 0; justify-items: center; font-variant-numeric: tabular-nums }
li + li { border-left: 1px solid var(--border) }
