@import "stet/look";

@palette { color: #1f7a45; gray: warm }

:root {
  --font-heading: "Iowan Old Style", "Palatino Linotype", Palatino, Georgia, serif;
  --banana: #ffd83d;
  --paper: #fffbea;
  --forest: #163524;
}

html, body { background: var(--forest) }

/* The map is as large as the window allows, and the panel stands beside it. */
.game {
  display: grid;
  grid-template:
    "map masthead" min-content
    "map panel" 1fr / minmax(0, calc((100dvh - 2rem) * 4 / 3)) 19.5rem;
  justify-content: center;
  gap: 0.75rem 1rem;
  padding: 1rem;
}

.game > .stage { grid-area: map; align-self: start; position: sticky; top: 1rem }
.masthead { grid-area: masthead; display: flex; align-items: center; justify-content: space-between }
.masthead h1 { margin: 0; color: var(--banana); font-size: 1.9rem; line-height: 1.05 }
.masthead h1 span { display: block; color: var(--paper); font-size: 1rem; font-style: italic; font-weight: 400; letter-spacing: 0.01em }

.panel {
  --secondary: #efe6bf;
  --accent: #efe6bf;
  grid-area: panel;
  display: flex;
  flex-direction: column;
  gap: 0.7rem;
  padding: 1rem;
  border-radius: 14px;
  background: var(--paper);
  color: var(--foreground);
}

.notice { margin: 0; padding: 0.6rem 0.75rem; border-radius: 10px; background: #f3ecc8; line-height: 1.4 }
.notice.bad { background: #fbe0d6; color: #8a1c12 }
.notice.good { background: #dcf0c8 }

@media (max-width: 820px) and (orientation: portrait), (max-width: 560px) {
  .game { grid-template: "masthead" "map" "panel" / minmax(0, 1fr); padding: 0.5rem; gap: 0.5rem }

  /* The buttons go right under the map, to be in view with it. */
  .panel > .tools { order: -3; margin-block: -0.6rem -0.3rem }
  .game > .stage { position: relative; top: 0; width: min(100%, (100dvh - 3rem) * 4 / 3); margin-inline: auto }
  .panel > :is(.ledger, .notice) { order: -1 }
  .panel > .actions { order: -2 }
}
