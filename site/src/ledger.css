.ledger { display: grid; gap: 0.35rem; font-variant-numeric: tabular-nums }
.line { display: flex; justify-content: space-between; align-items: baseline; gap: 1rem; margin: 0 }
progress { width: 100%; margin-bottom: 0.5rem }
.item, .best { color: var(--muted-foreground) }
.total { border-top: 1px dashed var(--input); padding-top: 0.35rem }
.total strong { font: 700 2rem/1.1 var(--font-heading) }
