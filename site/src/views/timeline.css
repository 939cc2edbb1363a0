.timeline { display: flex; align-items: center; gap: 0.7rem }

.months { position: relative; flex: 1; min-width: 0; height: 48px; direction: ltr }

input { position: absolute; inset: 0; width: 100%; height: 42px; min-height: 0; margin: 0; padding: 0; background: none; appearance: none; cursor: pointer; touch-action: none }
input::-webkit-slider-runnable-track { height: 4px; background: #35566f; border-radius: 2px }
input::-moz-range-track { height: 4px; background: #35566f; border-radius: 2px }
input::-webkit-slider-thumb { width: 16px; height: 16px; margin-top: -6px; background: var(--canyon); border: 0; border-radius: 50%; appearance: none }
input::-moz-range-thumb { width: 16px; height: 16px; background: var(--canyon); border: 0; border-radius: 50% }

/* The middle of the thumb stops half its width short of each end. */
.marks { position: absolute; inset: 0 8px; pointer-events: none }
.mark { position: absolute; width: 10px; height: 10px; min-height: 0; padding: 0; border-radius: 0; translate: -50%; pointer-events: auto }

.drop { top: 1px; background: var(--ivory); clip-path: polygon(0 0, 100% 0, 50% 100%) }
.planned { opacity: 0.5 }
.late { margin-left: 10px; background: #ff7a66 }

/* Each species has its own height, so that none hides another. */
.fate { top: 28px; background: var(--species); clip-path: circle(42%) }
.fate.species-crabs { top: 34px }
.fate.species-clams { top: 40px }
.lost { clip-path: polygon(20% 0, 50% 30%, 80% 0, 100% 20%, 70% 50%, 100% 80%, 80% 100%, 50% 70%, 20% 100%, 0 80%, 30% 50%, 0 20%) }

.finish { min-width: 4.4rem; margin: 0; font-size: 0.8rem; line-height: 1.2; color: #ffb0a4; font-variant-numeric: tabular-nums }
.finish small { display: block; color: var(--muted-foreground) }
.safe { color: var(--canyon) }

/* Layout: narrow */
@media (max-width: 44rem) {
  .timeline { gap: 0.4rem }
  .revise { padding-inline: 0.45rem; font-size: 0.8rem }
  .revise :global(svg) { display: none }
}

/* Layout: low */
@media (max-height: 32rem) {
  .months { height: 38px; margin-block: -3px }
  input { height: 34px }
  .fate { margin-top: -8px }
  .revise { min-height: 2.1rem; height: 2.1rem }
}
