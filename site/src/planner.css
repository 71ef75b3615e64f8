.choices { display: flex; flex-wrap: wrap; gap: 8px }
.needs { font-size: 0.9rem; color: var(--muted-foreground) }
.side { display: grid; gap: 4px }
.side header { display: flex; flex-wrap: wrap; align-items: baseline; justify-content: space-between; gap: 0 12px }
.side h3 { margin: 0; font-size: 1.1rem; font-weight: 600 }
.side header p { font-size: 0.9rem }
.side :global(input) { width: 100% }
.side .none-chosen { display: none }
.chosen { display: flex; flex: 1; align-items: center; gap: 8px; min-width: 0 }
.summary { display: grid; flex: 1; grid-template-columns: 1fr auto; align-items: baseline; gap: 0 10px; min-width: 0 }
.summary strong { font-weight: 500 }
.summary small { color: var(--muted-foreground) }
.summary :global(ol) { grid-column: 1 / -1; height: 6px }
