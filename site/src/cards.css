.cards { display: grid; grid-template-columns: repeat(auto-fill, minmax(280px, 1fr)); gap: 8px; margin: 0; padding: 0; list-style: none }

.worm {
  display: grid;
  grid-template-columns: minmax(0, 1fr) auto;
  align-items: center;
  gap: 2px 8px;
  padding: 9px 12px 12px;
  border: 1px solid var(--edge);
  border-radius: 12px;
  background: var(--slip);
}

.worm h2 { margin: 0; font-size: 1.2rem; font-weight: 600 }
.worm h2 small { font-size: 0.95rem; font-style: italic; font-weight: 400; color: var(--muted-foreground) }
.worm p { grid-area: 2 / 1 / auto / -1; margin: 0; font-size: 0.85rem }
.worm button { grid-area: 1 / 2; min-width: 4rem }
.needy { border-color: var(--primary-text) }
.needy p { color: var(--primary-text); font-weight: 600 }

.meals {
  grid-column: 1 / -1;
  display: flex;
  align-items: center;
  gap: 2px;
  margin: 5px 0 0;
  padding: 0;
  list-style: none;
}

.meals li { flex: 1; height: 16px; margin: 0; border: 1px dashed var(--edge); border-radius: 4px }
.meals .after-molt { margin-left: 6px }
.meals .eaten { border: 1px solid #0003 }

/* A leaf that's still to be eaten is shaped like one. */
.meals .waiting { border: 1.5px solid #4d8a3f; border-radius: 12px 1px }
.meals .lean { height: 9px }

.chores { display: grid; grid-template-columns: repeat(auto-fill, minmax(280px, 1fr)); gap: 6px; margin-top: 10px }
