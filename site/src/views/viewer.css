.viewer {
  position: relative;
  aspect-ratio: 4 / 3;
  overflow: hidden;
  border-radius: 4px;
  background: #05070d;
  box-shadow: 0 0 0 1px #000, 0 0 0 3px #4d4029, 0 18px 50px #000a;
  cursor: crosshair;
  touch-action: none;
  user-select: none;
  -webkit-user-select: none;
}

.loose { cursor: grab; }
.loose:active { cursor: grabbing; }
.viewer:focus-visible { outline: 2px solid var(--brass); outline-offset: 1px; }

canvas { position: absolute; inset: 0; width: 100%; height: 100%; }

/* Turning the hues half way round undoes what inverting does to them, so amber is still amber. */
.negative canvas { filter: invert(0.92) hue-rotate(180deg) saturate(1.6) sepia(0.2); }
