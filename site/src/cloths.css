.cloths h2 { min-height: 32px; margin: 0 0 10px; font-size: 1.4rem; font-weight: 500 }
ul, ol { margin: 0; padding: 0; list-style: none }
li { margin: 0 }
.cloths ul { display: grid; grid-template-columns: repeat(auto-fill, minmax(150px, 1fr)); gap: 16px }
.cloths li button { display: grid; grid-template-columns: 100%; width: 100%; gap: 2px; text-align: start }
.cloths :global(canvas) { width: 100%; aspect-ratio: 4 / 5; margin-bottom: 4px; border-radius: 12px }
.cloths strong { font: 600 1.1rem var(--font-heading) }
span { font-size: 0.85rem; color: var(--muted-foreground) }

.sources h3 { margin: 0 0 2px; font-size: 1.1rem; font-weight: 600 }
.sources li { display: grid; margin-bottom: 4px }
.sources strong { font-weight: 500 }
