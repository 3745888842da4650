@import "stet/look";

@palette { color: #e2b35c; gray: cool }

:root {
  --brass: #e8bb68;
  --starlight-blue: #6cb8ff;
  --good: #86dcae;
  --bad: #ff9484;
  --panel: #141824;
  --line: #2b3143;
  --radius: 5px;
  --font-heading: "Iowan Old Style", "Palatino Linotype", Palatino, Georgia, "Liberation Serif", serif;

  /* The eyepiece is as large as the window's height allows. */
  --bench-width: clamp(30rem, (100dvh - 12.6rem) * 4 / 3, 75rem);
}

body { min-height: 100dvh; background: radial-gradient(90rem 50rem at 35% 30%, #151a28, #090b12); }

h2, h3 { font-family: var(--font-heading); letter-spacing: 0; }
dialog h2 { font-size: 1.35rem; font-weight: 500; }

/* The page is always dark, and its surfaces are the blue of the night sky. */
.observatory {
  --background: var(--panel);
  --card: var(--panel);
  --popover: #1a1f2e;
  --secondary: #252b3c;
  --muted: #1d2232;
  --accent: #2b3246;
  --border: var(--line);

  max-width: calc(var(--bench-width) + 27rem);
  margin: 0 auto;
  padding: 0 1.25rem 1rem;
  background: none;
}

.masthead { display: flex; align-items: center; gap: 0.5rem 1rem; min-height: 4.2rem; }
.masthead h1 { margin: 0 auto 0 0; font-size: 1.75rem; font-weight: 500; letter-spacing: 0; }
.masthead em { color: var(--brass); }

.desk { display: grid; grid-template-columns: minmax(0, 1fr) 22.5rem; gap: 2rem; }
.bench, .stand { display: grid; grid-template-columns: minmax(0, 1fr); gap: 0.8rem; align-content: start; }

@media (max-width: 60rem) {
  .observatory { max-width: 50rem; }
  .desk { grid-template-columns: minmax(0, 1fr); gap: 1rem; }
}

@media (max-width: 40rem) {
  .observatory { padding: 0 0.6rem 1rem; }
  .masthead { gap: 0.4rem; min-height: 3.6rem; }
  .masthead h1 { font-size: 1.15rem; line-height: 1.1; }
  .masthead > :not(h1) { flex: none; }
  .bench, .stand { gap: 0.6rem; }
}

/* A short window has no room under the eyepiece, so the toolbar goes beside it, over the logbook.
   Only the logbook scrolls, which leaves the plate, Flip and Blink in view. */
@media (orientation: landscape) and (max-width: 60rem) and (max-height: 48rem),
  (orientation: landscape) and (max-height: 35rem) {
  .observatory { max-width: 70rem; padding: 0 0.75rem 0.5rem; }
  .masthead { min-height: 3rem; }
  .masthead h1 { font-size: 1.25rem; }

  .desk {
    grid-template: auto minmax(0, 1fr) / minmax(0, calc((100dvh - 6.6rem) * 4 / 3)) minmax(max(15rem, 35%), 1fr);
    gap: 0.5rem 1rem;
    height: calc(100dvh - 3.5rem);
  }

  .bench { display: contents; }
  .stand { grid-row: 1 / -1; gap: 0.5rem; }
  .logbook { overflow-y: auto; }
}
