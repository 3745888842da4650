.logbook {
  display: flex;
  flex-direction: column;
  gap: 1rem;
  padding: 1.1rem 1.25rem;
  border: 1px solid var(--line);
  border-radius: 6px;
  background: var(--panel);

  /* The browser would scroll as a step changes, which could bring any button under the finger. */
  overflow-anchor: none;
}

h2 { margin: 0; font-size: 1.35rem; font-weight: 500; }
h2 span { color: var(--muted-foreground); font-style: italic; }
header p { margin: 0.3rem 0 0; color: var(--muted-foreground); }

ol { margin: 0; padding: 0; list-style: none; }
li { margin: 0; padding: 0.7rem 0; border-top: 1px solid var(--line); }

h3 {
  display: flex;
  align-items: center;
  gap: 0.65rem;
  margin: 0;
  color: var(--muted-foreground);
  font-size: 1.1rem;
  font-weight: 500;
}

.count {
  display: grid;
  place-items: center;
  width: 1.55rem;
  height: 1.55rem;
  border: 1px solid var(--line);
  border-radius: 50%;
  font: 600 0.8rem var(--font-sans);
}

[aria-current] h3 { color: var(--foreground); }
[aria-current] .count { border-color: var(--brass); background: var(--brass); color: #1b1405; }
.done .count { color: var(--good); }

.instructions { display: grid; gap: 0.8rem; padding: 0.7rem 0 0.3rem; line-height: 1.5; }
.instructions :global(p) { margin: 0; }

/* The search's tools need this room, or the last row would be off a laptop's screen. */
@media (max-height: 56rem) {
  .crowded [aria-current] ~ li { display: none; }
}

/* In a narrow or short window, the current step has to come first, or it would be off the screen. */
@media (max-width: 60rem), (max-height: 35rem) {
  .logbook { gap: 0.4rem; padding: 0.3rem 1rem 1rem; }
  header { order: 1; padding: 0.8rem 0 0.4rem; border-top: 1px solid var(--line); }
  .logbook > :global(footer) { order: 2; }
  li { border-top: none; }
  li:not([aria-current]) { display: none; }
}

/* The smallest phones have room for the tools only if the step's title makes way. */
@media (max-height: 22rem), (max-width: 22rem) and (max-height: 37rem) {
  .crowded h3 { position: absolute; clip-path: inset(50%); }
}
