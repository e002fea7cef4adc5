.sheet-of-work { padding-block: 0.3rem }
.sheet-of-work :global(td) { height: auto; padding-block: 0.15rem }
/* Each column is as wide as its fields need. With even shares, the cells would clip them. */
.sheet-of-work :global(table) { table-layout: auto }
.drill { display: inline-flex; align-items: center; gap: 0.4rem; font-weight: 600 }
input, select { height: 1.95rem; min-height: 0; padding-block: 0 }
.warning-words { width: 100%; min-width: 10rem; font-style: italic }
.word { width: 6.5rem; font-weight: 600; text-transform: uppercase }
select:is(.left, .right) { color: var(--foot); font-weight: 600 }
