@import "stet/look";

@palette { color: #5af5be; gray: cool }

:root {
  --font-heading: "Iowan Old Style", "Palatino Linotype", Palatino, Georgia, serif;
  --abyss: #01040a;
  --panel: #06111c;
  --raised: #0c1c2b;
  --edge: #1b3347;
  --ivory: #efe6cf;
  --canyon: #5af5be;
}

body { background: var(--abyss) }

.game {
  display: grid;
  grid-template: "top top" auto "stage side" minmax(0, 1fr) "dock dock" auto / minmax(0, 1fr) auto;
  height: 100dvh;
}

.top-bar {
  grid-area: top;
  display: flex;
  align-items: center;
  gap: 0.4rem;
  padding: 0.5rem 1rem;
  background: var(--panel);
  border-bottom: 1px solid var(--edge);
}

h1, h2 { color: var(--ivory); font-weight: 500; letter-spacing: 0.01em }
h1 { margin: 0; font-size: 1.4rem; white-space: nowrap }
