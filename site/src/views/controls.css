.rack { display: grid; grid-template-columns: repeat(4, 1fr); gap: 0.5rem; }

.plate {
  display: flex;
  align-items: center;
  gap: 0.6rem;
  height: 2.6rem;
  padding: 0 0.8rem;
  border: 1px solid var(--line);
  border-radius: 4px;
  background: var(--panel);
  color: var(--muted-foreground);
  white-space: nowrap;
  transition: none;
}

.plate b { font: 600 1.2rem var(--font-heading); color: var(--foreground); }
.plate:hover:enabled { border-color: var(--brass); }
.plate:disabled { border-style: dashed; background: none; opacity: 0.75; }
.plate[aria-pressed="true"] { border-color: var(--brass); background: #33291a; color: var(--foreground); }
.plate[aria-pressed="true"] b { color: var(--brass); }

.tag { color: var(--brass); font: italic 0.95rem var(--font-heading); }
.marked { color: var(--brass); }

.toolbar { position: relative; display: flex; flex-wrap: wrap; align-items: center; gap: 0.5rem; container-type: inline-size; }
.toolbar [aria-pressed="true"] { border-color: var(--brass); color: var(--brass); }
/* Quick taps on Flip mustn't be taken for a double tap, which zooms a phone's page. */
.toolbar, .rack { touch-action: manipulation; }
.flip { min-width: 6.5rem; }

.pace { display: flex; align-items: center; gap: 0.5rem; margin: 0 auto 0 0.4rem; font-weight: 400; }
.pace span { color: var(--muted-foreground); }
.pace input { width: 6rem; }

/* This hangs under the toolbar, or at the foot of a shorter window, and moves nothing. */
.taken-back { position: absolute; inset: 0 0 -1.65rem; z-index: 1; display: grid; place-items: end center; pointer-events: none; }

.taken-back p {
  position: sticky;
  bottom: 0;
  margin: 0;
  padding: 0 0.6rem;
  border-radius: 4px;
  background: #33291a;
  color: var(--brass);
  font-size: 0.85rem;
  line-height: 1.4rem;
  animation: appear 0.25s;
}

@keyframes appear { from { opacity: 0.3; } }

/* These would float over a corner of the picture, where they could hide the wanderer. */
.zoom > :global(*) { position: static; display: flex; flex-direction: row; }

/* On a small laptop the toolbar would wrap, and its second row would be below the fold. */
@container (34rem < width < 43rem) {
  .flip { min-width: 0; }
  .wide-only { display: none; }
}

@media (max-width: 40rem), (max-height: 35rem), (max-width: 60rem) and (max-height: 48rem) {
  .rack { gap: 0.3rem; }
  .plate { position: relative; gap: 0.35rem; padding: 0 0.2rem; font-size: 0.8rem; }
  .plate b { font-size: 1.05rem; }

  /* There's no room for these beside the night, so they sit on the button's top edge. */
  .plate > :global(svg), .tag { position: absolute; top: -0.5rem; right: 0.2rem; background: #0f121c; }
  .tag { padding: 0 0.25rem; font-size: 0.8rem; }

  .flip, .flip + button, .undo { flex: 1 1 25%; gap: 0.3rem; min-width: 0; padding-inline: 0.2rem; }
  .flip { flex: 3 1 30%; }
  .pace { flex: 1 1 6rem; }
  .pace input { flex: 1; width: 3rem; }
}
