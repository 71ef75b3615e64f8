@import "stet/look";

@palette { color: #8a2f5a; gray: warm }

:root {
  --font-heading: "Iowan Old Style", "Palatino Linotype", Palatino, Georgia, "Liberation Serif", serif;
  --radius: 10px;
  --paper: light-dark(#faf3e4, #1f1a17);
  --slip: light-dark(#fffcf4, #2b2420);
  --secondary: light-dark(#f3e8d0, #332a23);
  --muted: light-dark(#f3e8d0, #332a23);
  --accent: light-dark(#f4e7c9, #372d26);
  --edge: light-dark(#e4d5b8, #4d4036);
}

html, body { background: var(--paper) }

main {
  display: grid;
  grid-template-columns: minmax(0, 1fr) 320px;
  gap: 10px 18px;

  /* The room shrinks on a short screen, so that its tools stay in view. */
  max-width: clamp(1100px, 150dvh + 100px, 1560px);
  margin-inline: auto;
  padding: 12px 24px 48px;
}

main > header {
  grid-column: 1 / -1;
  display: flex;
  flex-wrap: wrap;
  align-items: center;
  justify-content: space-between;
  gap: 8px 16px;
}

main > header hgroup { display: flex; flex-wrap: wrap; align-items: baseline; gap: 0 16px }
main > header p { margin: 0; font: italic 1.05rem var(--font-heading); color: var(--muted-foreground) }
h1, h2, h3 { font-family: var(--font-heading); letter-spacing: 0 }
h1 { font-size: 1.9rem; font-weight: 500 }

.rescue { grid-column: 1 / -1; display: flex; align-items: center; justify-content: space-between; gap: 16px }
.rescue p { margin: 0 }

/* The room */

.room { display: grid; grid-template-columns: 340fr 620fr; align-content: start }
.pane { position: relative; overflow: hidden; user-select: none }
.pane.pointing { cursor: pointer }
.pane.drawing { cursor: crosshair }
.pane.carrying { cursor: grabbing }
.pane canvas { position: absolute; inset: 0; width: 100%; height: 100% }
.fresh-silk { pointer-events: none }
.tree-pane { aspect-ratio: 340 / 640; border-radius: 14px 0 0 14px; touch-action: pan-y }

/* The panes overlap by a pixel, or a seam would show between them. */
.stand-pane { aspect-ratio: 620 / 640; border-radius: 0 14px 14px 0; translate: -1px; touch-action: none }

.leaf-count {
  position: absolute;
  top: 6px;
  left: 6px;
  margin: 0;
  padding: 0 9px;
  border-radius: 1rem;
  background: #fffcf4d9;
  color: #35592a;
  font-size: 0.85rem;
  font-weight: 600;
  pointer-events: none;
}

/* The skeins, with any cloths beside them */

.shelves {
  grid-column: 1 / -1;
  display: flex;
  flex-wrap: wrap;
  gap: 20px 36px;
  margin-top: 16px;
  padding-top: 14px;
  border-top: 1px solid var(--edge);
}

.shelves > * { flex: 1 1 320px; min-width: 0 }
.shelves > :first-child { flex-basis: 480px }

/* The reel, and a skein seen close up */

dialog.close-up { width: min(780px, 100vw - 20px); max-width: none; background: var(--slip) }
dialog.close-up[open] { display: grid; gap: 10px }
.close-up > * { margin: 0 }
.close-up h2 { font-size: 1.6rem; font-weight: 500 }
.close-up canvas { width: 100%; aspect-ratio: 2; border-radius: 12px }
.close-up footer { display: flex; flex-wrap: wrap; justify-content: end; gap: 8px; margin-top: 6px }
#reel { cursor: grab; touch-action: none }

/* A cloth stands upright, beside its words if there's room */

dialog.at-loom { width: min(940px, 100vw - 20px); padding-bottom: 0 }
.upright { display: grid; grid-template-columns: minmax(0, 1fr); gap: 10px; outline: none }
.upright > h2, .upright .details p { margin: 0 }
.upright canvas { width: min(100%, 46dvh); aspect-ratio: 4 / 5; justify-self: center }
.upright .details { display: grid; align-content: start; gap: 12px }
#loom { cursor: grab; touch-action: pan-y }

/* The buttons stay in view, or focusing one would scroll the cloth out of it. */
.upright footer { position: sticky; bottom: 0; margin: 0; padding-block: 8px 16px; border-top: 1px solid var(--edge); background: var(--slip) }
.upright .details :is(input, button) { scroll-margin-bottom: 70px }

@media (min-width: 641px) {
  .upright { grid-template: auto 1fr auto / min(480px, 42vw, 80dvh - 70px) minmax(0, 1fr); column-gap: 24px }
  .upright > * { grid-column: 2 }
  .upright > canvas { grid-area: 1 / 1 / -1; width: 100%; margin-bottom: 24px; position: sticky; top: 0 }
}

/* On a narrower screen the cards go under the room, and on a phone the panes come apart. */

@media (max-width: 1040px) {
  main { grid-template-columns: minmax(0, 1fr) }
}

@media (max-width: 640px) {
  main { padding-inline: 10px }
  h1 { font-size: 1.6rem }

  .room {
    grid-template-columns: 1fr 1fr;
    grid-template-areas: "stand stand" "tree feeds" "twigs twigs";
    gap: 10px;
  }

  .stand-pane { grid-area: stand; border-radius: 14px; translate: none }
  .tree-pane { grid-area: tree; border-radius: 14px }
  .room > .twigs { grid-area: twigs; padding-bottom: 8px }
  .room > .feeds { grid-area: feeds; align-content: center }
}
