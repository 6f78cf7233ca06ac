.current { width: 100%; font-weight: 600 }
#farm { flex: 1; text-align: start }

.picker { width: min(52rem, 100vw - 1rem); max-width: none }
header { display: flex; align-items: center; justify-content: space-between }
h2 { margin: 0 }

.farms { display: grid; grid-template-columns: repeat(auto-fill, minmax(max(8rem, 22%), 1fr)); gap: 0.5rem }
.tile { display: grid; gap: 0.1rem; padding: 0.35rem; border-radius: 10px; text-align: start }
.tile:hover, .tile[aria-current=true] { background: var(--accent) }
.tile svg { width: 100%; height: auto; margin-bottom: 0.2rem; border-radius: 7px; background: #dcd9a2; stroke-linecap: round }
.score { display: flex; justify-content: space-between }
.ditch { stroke: #4fa6bd; stroke-width: 220 }
.plants { stroke: #4d9447; stroke-width: 430 }
.cable { stroke: #26313a; stroke-width: 130 }
.shed { fill: #cf5b3c }

form { display: flex; flex-flow: row wrap; align-items: end; gap: 0.5rem }
form button { align-self: end }
