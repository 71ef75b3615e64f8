.stripe-bar { display: grid; grid-template-columns: 10rem 1fr; align-items: center; gap: 10px }
p { display: flex; justify-content: space-between; margin: 0; font-variant-numeric: tabular-nums }

ol {
  display: flex;
  height: 16px;
  margin: 0;
  padding: 0;
  overflow: hidden;
  border-radius: 8px;
  background: #232e55;
  box-shadow: 0 0 0 1px var(--edge);
  list-style: none;
}

li { position: relative; margin: 0 }

@media (max-width: 640px) {
  .stripe-bar { grid-template-columns: 1fr; gap: 2px }
}
