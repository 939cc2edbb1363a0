.biography { min-height: 4.2em; margin: 0 0 0.4rem; font-size: 0.85rem; line-height: 1.4; color: var(--muted-foreground) }

.colony { display: flex; flex: 1; align-items: center; gap: 0.5rem; min-width: 0 }
.name { flex: 1; overflow: hidden; text-overflow: ellipsis; white-space: nowrap; color: var(--species) }
small { color: var(--muted-foreground); font-variant-numeric: tabular-nums }

.track { flex: none; width: 4rem; background: var(--edge); border-radius: 3px }
.track > span { display: block; height: 5px; background: var(--species); border-radius: 3px }
.gone .track > span { opacity: 0.55 }
