.cargo { display: grid; grid-template-columns: repeat(4, minmax(0, 1fr)); gap: 0.5rem }

button {
  display: grid;
  justify-content: stretch;
  justify-items: center;
  gap: 0;
  padding: 0.3rem 0.2rem 0.4rem;
  line-height: 1.25;
  white-space: nowrap;
  background: var(--raised);
  border: 1px solid var(--edge);
  border-radius: 0.6rem;
}

button:hover { border-color: var(--muted-foreground) }
button[aria-pressed="true"] { border-color: var(--ivory); background: #172f44; box-shadow: 0 0 14px #efe6cf30 }

canvas { width: 4.1rem; height: auto }
strong { font-weight: 500; color: var(--ivory) }
span { color: var(--canyon); font-variant-numeric: tabular-nums }
small { font-size: 0.75rem; color: var(--muted-foreground) }

.spent canvas { opacity: 0.25 }
.spent span { color: var(--muted-foreground) }

/* Layout: narrow, low */
@media (max-width: 44rem), (max-height: 32rem) {
  canvas { width: 2.8rem }
  strong { font-size: 0.85rem }
}

/* Layout: sideways, sideways-touch */
@media (min-width: 34rem) and (max-height: 32rem),
  (min-width: 34rem) and (height < 40rem) and (orientation: landscape) and (pointer: coarse) {
  .cargo { gap: 0.25rem }
  button { padding: 0.1rem 0 0.15rem; line-height: 1.15 }
  canvas { width: 2.1rem }
  strong { font-size: 0.85rem }
  small { font-size: 0.7rem }
}
