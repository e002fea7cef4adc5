.inspector { background: color-mix(in srgb, var(--foot) 6%, var(--card)) }
header { display: flex; align-items: center; margin-block: -0.25rem }
h2 { flex: 1 }
.timing b { text-transform: uppercase }
.on-foot { color: var(--foot); font-weight: 600 }
.moving { display: flex; align-items: center; gap: 0.4rem }
.moving label, .waiting { display: flex; flex: 1; align-items: center; gap: 0.5rem; white-space: nowrap }
.moving .number, .waiting .number { width: 4rem; text-align: center }
.wheel-strides { display: grid; grid-template-columns: repeat(3, 1fr); margin: 0; text-align: center }
dt { color: var(--muted-foreground); font-size: 0.82rem; font-weight: 400 }
dd { margin: 0; font-weight: 600; font-variant-numeric: tabular-nums }
