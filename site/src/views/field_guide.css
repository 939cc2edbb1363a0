.notes { display: grid; grid-template-columns: repeat(auto-fit, minmax(14rem, 1fr)); gap: 1rem 1.6rem }

h3 { margin: 0 0 0.2rem; font: italic 1.1rem var(--font-heading); color: var(--canyon) }
p { margin: 0; font-size: 0.875rem }
