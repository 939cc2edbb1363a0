.reviser {
  display: flex;
  flex-wrap: wrap;
  justify-content: center;
  gap: 0.3rem 0.8rem;
  width: min(30rem, 100%);
  padding: 0.5rem 0.6rem;
  background: #06111cf0;
  border: 1px dashed var(--ivory);
  border-radius: 0.9rem;
  pointer-events: auto;
}

h2, p { flex-basis: 100%; margin: 0; line-height: 1.25 }
h2 { font-size: 1rem }
p { min-height: 2.5em; font-size: 0.8rem }

.row { flex-wrap: nowrap; gap: 0.3rem }
input { width: 4.5rem; text-align: center }
