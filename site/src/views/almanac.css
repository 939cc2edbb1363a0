.almanac {
  grid-area: side;
  width: 25rem;
  max-width: 100vw;
  padding: 0.4rem 0.9rem;
  overflow: auto;
  background: var(--panel);
  border-inline-start: 1px solid var(--edge);
}

header { display: flex; align-items: center; justify-content: space-between; margin-bottom: 0.5rem }

.almanac :global(td) { white-space: normal }

/* Layout: panel-on-top */
@media (max-width: 56rem) {
  .almanac { grid-area: stage; justify-self: end; z-index: 2 }

  /* Here it would cover the floor that's being revised. */
  .revising { display: none }
}
