.loss { padding-top: 0.9rem; border-top: 1px solid var(--line); }
.loss h3 { margin: 0 0 0.5rem; font-size: 1.2rem; font-weight: 500; }
.loss p { margin: 0; }

.world { --portrait-size: 5.6rem; display: flex; align-items: center; gap: 0.9rem; }
.world h4 { margin: 0; font: italic 500 1.6rem/1.15 var(--font-heading); overflow-wrap: anywhere; }

.facts { display: flex; justify-content: space-between; gap: 0.5rem; margin: 0; }
.facts div { display: block; }
.facts dt { color: var(--muted-foreground); font-size: 0.75rem; }
.facts dd { margin: 0; }

@media (prefers-reduced-motion: no-preference) {
  .world { animation: arrive 1.2s ease-out; }
}

@keyframes arrive {
  from { opacity: 0; filter: blur(10px); }
}

@media (max-width: 60rem) {
  .loss { padding-bottom: 0.6rem; border-top: none; }
}
