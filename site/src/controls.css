.tools { display: grid; grid-template-columns: repeat(5, 1fr) }
.tools button { flex-direction: column; gap: 0.2rem; height: auto; min-width: 0; padding: 0.45rem 0; font-size: 0.78rem }
