.loss { padding-top: 0.9rem; border-top: 1px solid var(--line); }
.loss h3 { margin: 0 0 0.5rem; font-size: 1.2rem; font-weight: 500; }
.loss p { margin: 0; }
