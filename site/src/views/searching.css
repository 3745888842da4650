.marks { display: grid; gap: 0.3rem; margin: 0; padding: 0; list-style: none; }

li {
  display: grid;
  grid-template-columns: 1.9rem 1fr;
  align-items: baseline;
  margin: 0;
  padding: 0.3rem 0.7rem;
  border-radius: 4px;
  background: #0c0f18;
  font-size: 0.85rem;
}

b { font: 600 1rem var(--font-heading); }
.marked { color: var(--brass); }
.wrong { color: var(--bad); }

/* On a phone the toolbox comes first, and these follow it, so that they're still in view. */
@media (max-width: 60rem), (max-height: 35rem) {
  .row { order: -2; }
  .marks:has(.wrong) { order: -1; }
}
