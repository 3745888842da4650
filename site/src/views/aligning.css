.amber { color: #ffb054; }
.blue { color: var(--starlight-blue); }

.pad { display: grid; grid-template-areas: ". up ." "left down right"; gap: 0.3rem; justify-content: center; }
.pad button { width: 2.75rem; height: 2.4rem; touch-action: manipulation; }
.nudge-left { grid-area: left; }
.nudge-up { grid-area: up; }
.nudge-down { grid-area: down; }
.nudge-right { grid-area: right; }
