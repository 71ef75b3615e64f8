.cloths { --tile-width: 150px; --tile-shape: 4 / 5 }
.cloths h2 { min-height: 32px; margin: 0 0 10px; font-size: 1.4rem; font-weight: 500 }

.sources h3 { margin: 0 0 2px; font-size: 1.1rem; font-weight: 600 }
.sources ol { margin: 0; padding: 0; list-style: none }
.sources li { display: grid; margin: 0 0 4px }
.sources strong { font-weight: 500 }
.sources span { font-size: 0.85rem; color: var(--muted-foreground) }
