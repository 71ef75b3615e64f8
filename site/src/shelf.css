.shelf { --tile-width: 210px; --tile-shape: 2 }
.shelf header { display: flex; flex-wrap: wrap; align-items: start; justify-content: space-between; gap: 6px 16px; margin-bottom: 10px }
.shelf h2 { margin: 0; font-size: 1.4rem; font-weight: 500 }
.shelf h2 small { display: inline-block; margin-left: 8px; font-size: 1rem; font-style: italic; color: var(--muted-foreground) }
.hint { margin: 2px 0 0; font: italic 1rem var(--font-heading); color: var(--muted-foreground) }
.on-loom { font-size: 0.85rem; color: var(--muted-foreground) }

.legend { display: flex; flex-wrap: wrap; gap: 2px 14px; margin: 0; padding: 0; list-style: none; font-size: 0.85rem }
.legend li { display: flex; align-items: center; gap: 5px; margin: 0 }
.legend i { width: 11px; height: 11px; border: 1px solid #0003; border-radius: 50% }

.shares { display: grid; grid-template-columns: 10rem minmax(0, 1fr); align-items: center; gap: 4px 10px }
.marks { display: flex; overflow: hidden; border-radius: 8px; box-shadow: 0 0 0 1px var(--edge) }
.marks b { overflow: hidden; background: #232e55; color: #e9dfc8; box-shadow: inset -2px 0 var(--slip); font-size: 0.75rem; text-align: center }
.marks b.unused { background: var(--muted); color: var(--foreground); box-shadow: none }
.shares ol { grid-column: 1 / -1; margin: 0; padding-left: 1.5em; font-size: 0.85rem }
.shares li { margin: 0 }

@media (max-width: 640px) {
  .shares { grid-template-columns: minmax(0, 1fr) }
}
