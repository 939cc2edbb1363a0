.plan { display: grid; gap: 0.7rem; outline: none }

header, li { display: flex; align-items: center; justify-content: space-between }
header { min-height: 2rem; border-bottom: 1px solid var(--edge) }
h3 { margin: 0; font: italic 1.1rem var(--font-heading); color: var(--ivory) }

ul { margin: 0; padding: 0; list-style: none }
li { margin: 0; padding: 0 }
li > span { flex: 1; line-height: 1.2 }
button { min-height: 2.1rem; padding-inline: 0.45rem }
button[aria-current="true"] { background: var(--edge) }

small { color: var(--muted-foreground); font-variant-numeric: tabular-nums }
.planned small { color: var(--canyon) }
.late small { color: #ffb0a4 }
