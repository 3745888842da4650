/* Quick taps mustn't be taken for a double tap, which zooms a phone's page. */
.controls { display: flex; flex-wrap: wrap; gap: 0.4rem; touch-action: manipulation; }

.buttons { display: grid; flex: auto; gap: 0.25rem; }
.buttons > div { display: flex; gap: 0.2rem; }
.buttons button { flex: auto; gap: 0.2rem; height: 2.25rem; min-height: 0; padding: 0 0.3rem; font-size: 0.8rem; }
.buttons [aria-pressed="true"] { box-shadow: inset 0 0 0 1px var(--brass); background: #33291a; color: var(--brass); }

.mark { color: var(--brass); }
.suspect { color: #e39bff; }

.map { display: grid; flex: 1 0 5.25rem; grid-template-columns: repeat(3, 1fr); gap: 2px; }

.map button {
  display: grid;
  place-items: center;
  height: auto;
  min-height: 1.5rem;
  padding: 0;
  border: 1px solid var(--line);
  border-radius: 2px;
  background: #0c0f18;
  color: var(--muted-foreground);
  font-size: 0.75rem;
}

.map button:hover { border-color: var(--brass); }
.map .ticked { background: #1b3330; color: var(--good); }
.map [aria-current] { border: 2px solid var(--brass); background: #33291a; color: var(--brass); font-weight: 700; }

.findings p { padding-top: 0.4rem; font-size: 0.85rem; }
.reading { color: var(--good); }

/* On a phone the tools come first, so that they're in view along with the eyepiece. */
@media (max-width: 60rem), (max-height: 35rem) {
  .toolbox { order: -3; }
}
