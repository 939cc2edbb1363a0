.top-bar {
  grid-area: top;
  display: flex;
  flex-wrap: wrap;
  align-items: center;
  gap: 0.3rem 1rem;
  padding: 0.5rem 1rem;
  background: var(--panel);
  border-bottom: 1px solid var(--edge);
}

h1 { margin: 0; font-size: 1.4rem; white-space: nowrap }

.controls { display: flex; align-items: center; gap: 0.25rem; margin-inline-start: auto }

.month { min-width: 5.2rem; margin: 0; color: var(--ivory); font-variant-numeric: tabular-nums }
.play { min-width: 5.8rem }
.tally { margin: 0; font-size: 0.85rem; color: var(--muted-foreground) }
.extras { display: flex; gap: 0.25rem }
