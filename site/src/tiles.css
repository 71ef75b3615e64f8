/* Each shelf sets --tile-width, which is the least that one may have, and --tile-shape. */
ul { display: grid; grid-template-columns: repeat(auto-fill, minmax(var(--tile-width), 1fr)); gap: 16px; margin: 0; padding: 0; list-style: none }
li { margin: 0 }
.tile { display: grid; grid-template-columns: 100%; width: 100%; gap: 2px; text-align: start }
.tile :global(canvas) { width: 100%; aspect-ratio: var(--tile-shape); margin-bottom: 4px; border-radius: 12px }
strong { font: 600 1.1rem var(--font-heading) }
span { font-size: 0.85rem; color: var(--muted-foreground) }
