.top-bar {
  grid-area: top;
  display: flex;
  flex-wrap: wrap;
  align-items: center;
  gap: 0.3rem 1rem;
  padding: 0.5rem 1rem;
  background: var(--panel);
  border-bottom: 1px solid var(--edge);
}

h1 { margin: 0; font-size: 1.4rem; white-space: nowrap }

.controls { display: flex; align-items: center; gap: 0.25rem; margin-inline-start: auto }

.month { min-width: 5.2rem; margin: 0; color: var(--ivory); font-variant-numeric: tabular-nums }
.play { min-width: 5.8rem }
.tally { margin: 0; font-size: 0.85rem; color: var(--muted-foreground) }
.extras { display: flex; gap: 0.25rem }

/* Layout: small-title */
@media (max-width: 64rem) {
  .top-bar { gap: 0.2rem 0.3rem; padding: 0.3rem 0.6rem }
  h1 { font-size: 1.05rem }
  .controls, .extras { gap: 0 }
}

/* A phone has the title and the extras, then the crossing, and then the clock. */
/* Layout: narrow */
@media (max-width: 44rem) {
  .top-bar { display: grid; grid-template-columns: minmax(0, 1fr) auto; gap: 0 }
  .extras { grid-area: 1 / 2; justify-self: end }
  #crossing { justify-self: start; min-height: 1.8rem; height: auto; padding: 0 }
  .tally { text-align: end }
  .controls { grid-column: span 2; min-width: 0; margin: 0 }
  .play { min-width: 5rem; padding-inline: 0.4rem }

  /* The month may take two lines, and after that it's the buttons that give way. */
  .month { flex: 1; min-width: min-content; padding-inline-end: 0.2rem; font-size: 0.8rem; line-height: 1.1 }
  .controls .icon { flex: 0 1 auto; min-width: 0 }
}

/* Without the title, a phone on its side needs only one row. */
/* Layout: sideways and small-title, sideways-touch */
@media (min-width: 34rem) and (max-height: 32rem) and (max-width: 64rem),
  (min-width: 34rem) and (height < 40rem) and (orientation: landscape) and (pointer: coarse) {
  .top-bar { display: grid; grid-template: "crossing controls extras" "tally controls extras" / 1fr auto auto; gap: 0; padding: 0 0.5rem }
  h1 { display: none }
  #crossing { grid-area: crossing; justify-self: start; gap: 0.1rem; min-height: 1.6rem; height: auto; padding: 0; font-size: 0.85rem }
  .tally { grid-area: tally; font-size: 0.75rem; line-height: 1.2; text-align: start }
  .controls { grid-area: controls }
  .extras { grid-area: extras }
  .month { flex: none; min-width: 4rem; font-size: 0.8rem }
  .play { min-width: 5rem; min-height: 2.5rem; padding-inline: 0.3rem; font-size: 0.85rem }
  .icon { width: min(5.4vw, 2.75rem); min-width: 0 }
}
