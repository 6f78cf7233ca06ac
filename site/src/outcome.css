.outcome { display: grid; align-content: center; gap: 0.25rem }
h2 { margin: 0; font-size: 1.2rem; color: inherit }
p { margin: 0 }

.rating { font-size: 2rem; line-height: 1; transform-origin: left; animation: pop 0.5s ease-out }

@keyframes pop {
  from { opacity: 0; scale: 0.4 }
  70% { scale: 1.15 }
}
