.guide {
  grid-column: 1 / -1;
  display: grid;
  grid-template-columns: repeat(auto-fit, minmax(210px, 1fr));
  gap: 16px 32px;
  margin-top: 16px;
  padding-top: 16px;
  border-top: 1px solid var(--edge);
}

h2 { margin: 0 0 4px; font-size: 1.2rem; font-weight: 500 }
p { margin: 0; font-size: 0.9rem; line-height: 1.55; color: var(--muted-foreground) }
