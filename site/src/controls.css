.tools { display: grid; grid-template-columns: repeat(5, 1fr) }
.tools button { flex-direction: column; gap: 0.2rem; height: auto; min-width: 0; padding: 0.45rem 0; font-size: 0.78rem }

.actions { display: grid; grid-template-columns: 1fr 1fr; gap: 0.5rem }
.actions button { min-height: 2.9rem; font-size: 1rem; font-weight: 600 }
