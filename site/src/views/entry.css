.portrait { flex: none; width: var(--portrait-size, 3.25rem); aspect-ratio: 1; }
.stars { color: var(--brass); letter-spacing: 0.1em; white-space: nowrap; }

form { display: grid; grid-template-columns: minmax(0, 1fr) auto; gap: 0.4rem 0.5rem; align-items: center; }
form > * { margin: 0; }
small { grid-column: 1 / -1; }
