.tools { display: grid; grid-template-columns: repeat(5, 1fr) }
.tools button { flex-direction: column; gap: 0.2rem; height: auto; min-width: 0; padding: 0.45rem 0; font-size: 0.78rem }

.actions { display: grid; grid-template-columns: repeat(3, 1fr); gap: 0.3rem }
.actions button { gap: 0.25rem; min-width: 0; min-height: 2.9rem; padding-inline: 0; font-size: 0.95rem; font-weight: 600 }
