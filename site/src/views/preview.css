.stage { display: grid; grid-template-rows: auto 1fr; min-width: 0; min-height: 0 }

.caption-bar {
  display: grid;
  grid-template-columns: 11rem 1fr auto;
  align-items: center;
  gap: 0.75rem;
  min-height: 3rem;
  padding: 0 1rem;
  border-bottom: 1px solid var(--border);
}

.footfall { display: flex; align-items: center; gap: 0.25rem }
.gait { margin-left: 0.35rem; color: var(--muted-foreground); white-space: nowrap }

.foot {
  display: grid;
  place-items: center;
  width: 1.45rem;
  height: 2rem;
  border: 1.5px solid var(--border);
  border-radius: 50% 50% 40% 40% / 45% 45% 30% 30%;
  color: var(--muted-foreground);
  font-size: 0.8rem;
  font-weight: 700;
}
.foot.down { background: var(--foot); border-color: var(--foot); color: var(--background) }

.caption { margin: 0; text-align: center; font: 1.6rem/1.1 var(--font-heading) }
.warning-word { font-style: italic }
.caption strong { text-transform: uppercase; letter-spacing: 0.04em }
.caption small { font: 0.95rem var(--font-sans); color: var(--muted-foreground) }

@media (max-width: 640px) {
  .caption-bar { grid-template-columns: 1fr auto; gap: 0; padding-top: 0.5rem }
  .caption { grid-area: 2 / 1 / 3 / 3; align-content: center; height: 2.6rem; font-size: 1.3rem }
}
