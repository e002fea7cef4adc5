.transport { display: flex; flex-wrap: wrap; align-items: center; gap: 0.4rem 0.75rem; padding: 0.5rem 1rem }
.play { min-width: 7.5rem }
.winding { display: flex }
input[type="range"] { flex: 1 1 8rem; width: auto; min-width: 0 }
.position { margin: 0; min-width: 13rem; color: var(--muted-foreground); font-variant-numeric: tabular-nums; white-space: nowrap }
.position b { color: var(--foreground) }
.pegging { margin: 0; white-space: nowrap }
