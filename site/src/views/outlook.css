.outlook {
  display: grid;
  grid-template-columns: repeat(3, minmax(0, 1fr));
  gap: 0.5rem;
  margin: 0;
  padding: 0;
  list-style: none;
}

/* The revision's bar has the same dashes. */
.trial { outline: 1px dashed var(--ivory); outline-offset: -1px; border-radius: 0.4rem }

li {
  display: grid;
  grid-template-columns: auto minmax(0, 1fr);
  align-content: center;
  margin: 0;
  padding: 0.3rem 0.5rem;
  line-height: 1.35;
  border-bottom: 2px solid var(--edge);
  transition: border-color 0.4s, background-color 0.4s;
}

canvas { grid-row: span 3; align-self: center; width: 3.4rem; height: auto; margin-inline-end: 0.5rem }
strong, small, p { grid-column: 2 }
strong { font: 500 1.1rem var(--font-heading); color: var(--species) }
small { font-size: 0.75rem; color: var(--muted-foreground) }
p { margin: 0; font-size: 0.85rem; font-variant-numeric: tabular-nums }

.safe { border-color: var(--species) }
.safe p { color: var(--canyon) }
.urgent { border-color: #ff7a66; background-color: #ff7a661a }
.urgent p { color: #ffb0a4 }

/* Layout: no-portraits */
@media (max-width: 68rem) {
  canvas { display: none }
}

/* Layout: narrow, low */
@media (max-width: 44rem), (max-height: 32rem) {
  li { align-content: start; padding: 0.2rem }
  strong { font-size: 1rem }
  small { display: none }
  p { font-size: 0.75rem }
}

/* Layout: sideways */
@media (min-width: 34rem) and (max-height: 32rem) {
  .outlook { grid-template-columns: minmax(0, 1fr); gap: 0 }
  li { grid-template-columns: 3.2rem minmax(0, 1fr); align-content: center; align-items: baseline; padding: 0 0.2rem; line-height: 1.15 }
  canvas { display: none }
  strong { grid-column: 1; font-size: 0.9rem }
}
