.help { width: min(40rem, 100vw - 1.5rem); max-width: none; }
header { display: flex; align-items: center; justify-content: space-between; }
h2 { margin: 0; font-size: 1.5rem; font-weight: 500; }
h3 { margin-bottom: 0; font-size: 1.15rem; font-weight: 500; }

.specimens { display: grid; gap: 0.6rem; padding: 0; list-style: none; }
.specimens li { display: flex; align-items: center; gap: 1rem; margin: 0; }
.specimens b { display: block; font: 500 1.05rem var(--font-heading); }
.specimens small { color: var(--muted-foreground); font-size: 0.85rem; }

.frames { display: flex; flex: none; gap: 3px; }
svg { width: clamp(2.3rem, 9vw, 3.2rem); border-radius: 3px; background: #070a12; }
.neighbor { fill: #7d869c; }
.speck { fill: var(--brass); filter: drop-shadow(0 0 2px var(--brass)); }

.keys { display: grid; grid-template-columns: repeat(auto-fit, minmax(14rem, 1fr)); gap: 0 2rem; }
