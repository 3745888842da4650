.amber { color: #ffb054; }
.blue { color: var(--starlight-blue); }

.pad { display: grid; grid-template-areas: ". up ." "left down right"; gap: 0.3rem; justify-content: center; }
.pad button { width: 2.75rem; height: 2.4rem; touch-action: manipulation; }
.nudge-left { grid-area: left; }
.nudge-up { grid-area: up; }
.nudge-down { grid-area: down; }
.nudge-right { grid-area: right; }

/* On a phone the pad comes first, as the toolbox does in the next step. So a tap too many lands on
   a tool, which costs nothing, and not on Hint. One row leaves the words in view. */
@media (max-width: 60rem), (max-height: 35rem) {
  .pad { order: -1; grid-template-areas: "left up down right"; }
}
