/* The hint keeps its room while a report shows, so that nothing moves when it comes back. */
div { display: grid; align-items: center }
p { grid-area: 1 / 1; margin: 0 }
.set-aside { visibility: hidden }
