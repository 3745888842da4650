form { display: grid; grid-template-columns: minmax(0, 1fr) auto; gap: 0.4rem 0.5rem; align-items: center; }
form > * { margin: 0; }
small { grid-column: 1 / -1; }
