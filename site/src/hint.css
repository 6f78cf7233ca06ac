/* The hint keeps its room while a message shows, so that nothing moves when it comes back. */
.notice { display: grid; align-items: center; scroll-margin: 0.5rem }
.hint, .news { grid-area: 1 / 1 }
p { margin: 0 }
.set-aside { visibility: hidden }

/* "Leave it" stays where it is when the answer comes, so a press on it can't land on "Do it". */
.choices { display: grid; grid-template-columns: 1fr 1fr; gap: 0.5rem; margin-top: 0.4rem }
.choices button { min-height: 2.5rem }
.leave { grid-column: 2; border: 1px solid var(--input); background: var(--paper) }
