@import "stet/look";

@palette { color: #1f7a45; gray: warm }

:root {
  --font-heading: "Iowan Old Style", "Palatino Linotype", Palatino, Georgia, serif;
  --banana: #ffd83d;
  --paper: #fffbea;
  --forest: #163524;
}

body { background: var(--forest) }

/* The map is as large as the window allows, and the panel stands beside it. */
.game {
  display: grid;
  grid-template:
    "map masthead" auto
    "map panel" 1fr / minmax(0, calc((100dvh - 2rem) * 4 / 3)) 19.5rem;
  justify-content: center;
  align-content: start;
  gap: 0.75rem 1rem;
  padding: 1rem;
}

.game > .stage { grid-area: map; align-self: start }
.masthead { grid-area: masthead; display: flex; align-items: center; justify-content: space-between }
.masthead h1 { margin: 0; color: var(--banana); font-size: 1.9rem; line-height: 1.05 }
.masthead h1 span { display: block; color: var(--paper); font-size: 1rem; font-style: italic; font-weight: 400; letter-spacing: 0.01em }

.panel {
  grid-area: panel;
  display: flex;
  flex-direction: column;
  gap: 0.9rem;
  padding: 1rem;
  border-radius: 14px;
  background: var(--paper);
  color: var(--foreground);
}

.notice { margin: 0; min-height: 5.2rem; padding: 0.6rem 0.75rem; border-radius: 10px; background: #f3ecc8; line-height: 1.4 }
.notice.bad { background: #fbe0d6; color: #8a1c12 }
.notice.good { background: #dcf0c8 }

@media (max-width: 820px) and (orientation: portrait) {
  .game { grid-template: "masthead" "map" "panel" / minmax(0, 1fr); padding: 0.5rem; gap: 0.5rem }
}
