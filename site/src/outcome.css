.outcome { display: grid; align-content: center; gap: 0.25rem }
h2 { margin: 0; font-size: 1.2rem; color: inherit }
p { margin: 0 }
