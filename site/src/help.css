.opener { color: var(--paper) }
.opener:hover { background: #ffffff22 }

.help { width: min(50rem, 100vw - 1rem); max-width: none }
header { display: flex; align-items: center; justify-content: space-between }
h2 { margin: 0 }
h3 { margin: 0.5rem 0 0.35rem }
ul { margin: 0 0 1rem; padding-inline-start: 1.1rem }
.parts { display: flex; flex-wrap: wrap; gap: 0 2rem }
section { flex: 1 1 15rem }
section:first-child { flex-grow: 12 }
section p { margin-bottom: 0.5rem }
