.portrait { flex: none; width: var(--portrait-size, 3.25rem); aspect-ratio: 1; }
.stars { color: var(--brass); letter-spacing: 0.1em; white-space: nowrap; }
