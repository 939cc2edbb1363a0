.crossings { display: grid; grid-template-columns: repeat(auto-fit, minmax(14rem, 1fr)); gap: 0.8rem }

.crossings button {
  display: grid;
  align-content: start;
  gap: 0.4rem;
  padding: 0.7rem;
  text-align: start;
  background: var(--raised);
  border: 1px solid var(--edge);
  border-radius: 0.6rem;
}

.crossings button:hover, .crossings button[aria-current="true"] { border-color: var(--ivory) }

canvas { width: 100%; height: auto; border-radius: 0.35rem }
.title { display: flex; align-items: center; justify-content: space-between }
strong { font: 500 1.1rem var(--font-heading); color: var(--ivory) }
small { color: var(--muted-foreground) }

.stars { display: inline-flex; gap: 0.1em; color: #4a6478 }
.earned { color: #ffc85a }
.earned :global(svg) { fill: currentColor }
