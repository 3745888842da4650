@import "stet/look";

@palette { color: #e2b35c; gray: cool }

:root {
  --brass: #e8bb68;
  --starlight-blue: #6cb8ff;
  --good: #86dcae;
  --bad: #ff9484;
  --panel: #141824;
  --line: #2b3143;
  --background: var(--panel);
  --foreground: #f1eee6;
  --muted-foreground: #a3aabd;
  --card: var(--panel);
  --popover: #1a1f2e;
  --secondary: #252b3c;
  --muted: #1d2232;
  --accent: #2b3246;
  --border: var(--line);
  --radius: 5px;
  --font-heading: "Iowan Old Style", "Palatino Linotype", Palatino, Georgia, "Liberation Serif", serif;

  /* The eyepiece is as large as the window's height allows. */
  --bench-width: clamp(30rem, (100dvh - 12.6rem) * 4 / 3, 75rem);
}

body { min-height: 100dvh; background: radial-gradient(90rem 50rem at 35% 30%, #151a28, #090b12); }

h2, h3 { font-family: var(--font-heading); letter-spacing: 0; }
dialog h2 { font-size: 1.35rem; font-weight: 500; }

.observatory {
  max-width: calc(var(--bench-width) + 27rem);
  margin: 0 auto;
  padding: 0 1.25rem 1rem;
  background: none;
}

.masthead { display: flex; align-items: center; gap: 0.5rem 1rem; min-height: 4.2rem; }
.masthead h1 { margin: 0 auto 0 0; font-size: 1.75rem; font-weight: 500; letter-spacing: 0; }
.masthead em { color: var(--brass); }

.desk { display: grid; grid-template-columns: minmax(0, 1fr) 22.5rem; gap: 2rem; }
.bench { display: grid; grid-template-columns: minmax(0, 1fr); gap: 0.8rem; align-content: start; }
