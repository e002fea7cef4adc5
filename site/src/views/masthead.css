.masthead {
  display: flex;
  flex-wrap: wrap;
  align-items: center;
  gap: 0 0.75rem;
  padding: 0 1rem;
  background: var(--navy);
  border-bottom: 3px solid var(--brass);
  color: #f6f1e4;
}
.masthead hgroup { width: 15.5rem; padding: 0.45rem 0 }
.masthead h1 { font-size: 1.25rem; line-height: 1.2; margin: 0; color: inherit }
.masthead hgroup p { margin: 0; font-size: 0.82rem; color: #c3c9d8; white-space: nowrap; overflow: hidden; text-overflow: ellipsis }
.poppy { width: 2.1rem; fill: var(--poppy) }
.tools { display: flex; margin-left: auto; background: none }

nav { align-self: stretch; min-width: 0; margin-left: 1.5rem; background: none }
nav :global([role="tablist"]) { height: 100%; gap: 0; border: 0; box-shadow: none }
nav :global([role="tab"]) { height: auto; min-height: 2.6rem; margin: 0; padding: 0 0.95rem; border: 0; border-radius: 0; box-shadow: none; color: #c3c9d8; font-size: 1rem }
nav :global([role="tab"]:hover) { color: white }
nav :global([role="tab"][aria-selected="true"]) { background: var(--brass); color: var(--navy); font-weight: 600 }

@media print {
  .masthead { display: none }
}

@media (max-width: 1099px) {
  .masthead { column-gap: 0.5rem; padding-inline: 0.6rem }
  .masthead hgroup { flex: 1; width: 0 }
  nav { order: 1; width: calc(100% + 1.2rem); margin: 0 -0.6rem }
}

@media (max-width: 480px) {
  .masthead h1 { font-size: 1rem }
  .poppy { width: 1.6rem }
  nav :global([role="tab"]) { flex: auto; padding: 0 0.3rem; font-size: 0.87rem }
}
