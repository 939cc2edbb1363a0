.ending {
  display: grid;
  justify-items: center;
  gap: 0.5rem;
  padding: 0.8rem 1.4rem;
  background: #06111ce0;
  border: 1px solid var(--edge);
  border-radius: 0.9rem;
  pointer-events: auto;
  animation: surface 0.9s ease-out;
}

h2 { display: flex; align-items: center; gap: 0.7rem; margin: 0; font-size: 1.4rem }
p { margin: 0; font-size: 0.875rem }
.row { justify-content: center }

@keyframes surface {
  from { opacity: 0 }
}

/* Layout: sideways */
@media (min-width: 34rem) and (max-height: 32rem) {
  .ending { gap: 0.3rem; padding: 0.4rem 0.6rem }
  h2 { font-size: 1.1rem }
  p { font-size: 0.8rem }
  .row { gap: 0.3rem }
  button { padding-inline: 0.5rem; font-size: 0.85rem }
}
