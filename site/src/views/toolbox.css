/* Quick taps mustn't be taken for a double tap, which zooms a phone's page. */
.toolbox { display: flex; flex-wrap: wrap; gap: 0 0.4rem; touch-action: manipulation; }

.buttons { display: grid; flex: auto; gap: 0.3rem; }
.buttons > div { display: flex; gap: 0.2rem; }
.buttons button { flex: auto; gap: 0.2rem; padding: 0 0.3rem; font-size: 0.8rem; }
.buttons [aria-pressed="true"] { border-color: var(--brass); background: #33291a; color: var(--brass); }

.mark { color: var(--brass); }
.suspect { color: #e39bff; }

.findings { flex: 100%; font-size: 0.85rem; }
.findings p { padding-top: 0.4rem; }
.reading { color: var(--good); }
