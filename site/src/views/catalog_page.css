.catalog { display: grid; grid-template-columns: minmax(0, 1fr); gap: 1rem; }
.catalog { padding: 1.25rem 1.5rem; border: 1px solid var(--line); border-radius: 6px; background: var(--panel); }
.catalog > h2 { margin: 0; font-size: 1.5rem; font-weight: 500; }
.catalog > p { margin: 0; }
.empty { padding: 5rem 1rem; }

.catalog :global(tr) { --row-background: var(--panel); }

.title { --portrait-size: 4rem; display: flex; align-items: center; gap: 0.9rem; }
.title b { display: block; font: italic 500 1.3rem var(--font-heading); }
.title small { color: var(--muted-foreground); font-weight: 400; }

@media (max-width: 40rem) {
  .catalog { padding: 1rem 0.8rem; }
}

/* On a narrower screen, the columns need all the room. */
@media (width > 60rem) {
  .catalog :global(tr > :first-child) { padding-inline-start: 1rem; }
  .catalog :global(tr > :last-child) { padding-inline-end: 1rem; }
}
