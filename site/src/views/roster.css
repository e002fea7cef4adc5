.formation { --least-card: 14.5rem; display: grid; justify-content: safe center; gap: 0.5rem; overflow-x: auto; padding: 2px }

.member {
  --tone: var(--primary-text);
  display: grid;
  grid-template-columns: 1fr auto auto;
  align-items: center;
  padding: 0.15rem 0.3rem 0.4rem;
  border: 1px solid var(--border);
  border-radius: var(--radius);
  background: var(--card);
}
.over { --tone: light-dark(var(--poppy), #ff9c9c); border-color: var(--tone); background: color-mix(in srgb, var(--poppy) 7%, var(--card)) }
.over .needed { color: var(--tone); font-weight: 600 }
.swapping { outline: 2px solid var(--brass) }

input { min-width: 0; height: 1.7rem; min-height: 0; padding: 0 0.35rem }
.name { width: 100%; border-color: transparent; background: none; box-shadow: none; font-weight: 600 }
.name:hover, .name:placeholder-shown { border-color: var(--border) }

.strides { grid-column: 1 / -1; display: flex; align-items: center; justify-content: space-between; padding-inline: 0.4rem }
.strides, .strides label { color: var(--muted-foreground); font-size: 0.87rem; font-weight: 400; white-space: nowrap }
.strides label { display: flex; align-items: center; gap: 0.4rem }
.strides .number { width: 3.2rem; height: 1.5rem; color: var(--foreground); text-align: center }

.gauge { grid-column: 1 / -1; position: relative; height: 4px; margin: 0.4rem 0.4rem 0; border-radius: 2px; background: var(--border) }
.stride { display: block; height: 100%; border-radius: inherit; background: var(--tone); transition: width 0.2s }
.limit { position: absolute; top: -2px; width: 2px; height: 8px; background: var(--foreground) }

@media (max-width: 640px) {
  .sheet-of-work { padding-inline: 0.4rem }
  .formation { --least-card: 7.4rem; gap: 0.25rem }
  .member { grid-template-columns: 1fr 1fr; justify-items: center; padding-inline: 0.1rem }
  .name { grid-column: 1 / -1; padding: 0; font-size: 0.9rem; text-align: center }
  .member button { order: 1 }
  .strides { flex-direction: column; padding: 0 }
  .strides label { gap: 0.2rem }
  .strides .number { width: 2.7rem; padding: 0 }
  .gauge { width: 90% }
}
