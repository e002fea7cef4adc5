.drills { display: flex; align-items: center; padding: 0.3rem 1rem; border-top: 1px solid var(--border); overflow-x: auto }
.drills button { flex: none; gap: 0.25rem; padding-inline: 0.4rem }
.prompt { flex: none; min-width: 6.75rem; color: var(--muted-foreground); font-size: 0.87rem; font-variant-numeric: tabular-nums }

@media (min-width: 641px) {
  .drills { flex-wrap: wrap }
}
