.reviser {
  display: flex;
  flex-wrap: wrap;
  align-content: space-evenly;
  justify-content: center;
  gap: 0.1rem 0.5rem;
  margin: 0;
  padding: 0.2rem 0.3rem;
  text-align: center;
  background: var(--raised);
  border: 1px dashed var(--ivory);
  border-radius: 0.6rem;
}

h2, p { flex-basis: 100%; margin: 0; line-height: 1.2 }
h2 { font-size: 1rem }
p { min-height: 2.4em; font-size: 0.8rem }

.row { flex-wrap: nowrap; gap: 0.2rem }
input { width: 4rem; padding-inline: 0.3rem; text-align: center }

/* Layout: narrow, low */
@media (max-width: 44rem), (max-height: 32rem) {
  h2 { font-size: 0.85rem }
  p { font-size: 0.75rem }
  button { padding-inline: 0.4rem }
}

/* Layout: sideways */
@media (min-width: 34rem) and (max-height: 32rem) {
  .reviser { gap: 0 0.4rem; padding: 0 0.2rem }
  h2 { font-size: 0.75rem }
  button, input { min-height: 2.1rem; height: 2.1rem; font-size: 0.85rem }
  .icon { width: 2.1rem; min-width: 0 }
  input { width: 3.5rem; font-size: 1rem }
}
