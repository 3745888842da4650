.actions { display: flex; flex-wrap: wrap; gap: 0.25rem; margin-top: auto; }
.share { margin-left: auto; }

.levels { display: grid; gap: 0.6rem; }

.level {
  display: grid;
  grid-template-columns: 1fr auto;
  gap: 0.2rem 1rem;
  height: auto;
  padding: 0.8rem 1rem;
  border: 1px solid var(--line);
  border-radius: 5px;
  text-align: left;
  white-space: normal;
}

.level:hover { border-color: var(--brass); background: #33291a; }
.level b { font: 500 1.2rem var(--font-heading); }
.level small { grid-column: 1 / -1; color: var(--muted-foreground); font-size: 0.875rem; font-weight: 400; }
.difficulty { color: var(--brass); letter-spacing: 0.15em; }
