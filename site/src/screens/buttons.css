.turns, .tools { display: grid; grid-auto-flow: column; grid-auto-columns: 1fr; gap: 0.6rem; }
.turns button { --face: var(--butter); min-height: 3.8rem; color: var(--ink); font-size: 1.1rem; }
.turns :global(svg) { width: 1.5rem; height: 1.5rem; }
button { padding-inline: 0.4rem; }
.tools button { flex-direction: column; gap: 0.1rem; padding-block: 0.2rem; font-size: 0.85rem; line-height: 1; }

.advised { outline: 4px solid #2f9e85; outline-offset: 2px; animation: beckon 0.5s infinite alternate; }

.aside { display: grid; min-height: 3.6rem; text-align: center; }
.keys, .trail-keys { color: var(--muted-foreground); font-size: 0.85rem; }

/* The trail's keys are named while the keyboard is in it. */
.trail-keys, :global(#trail:has(:focus-visible)) ~ .aside .keys { display: none; }
:global(#trail:has(:focus-visible)) ~ .aside .trail-keys { display: block; }

.advice {
  display: grid;
  place-items: center;
  padding: 0.3rem 0.8rem;
  border-radius: var(--radius);
  background: var(--done);
  font-weight: 700;
}

.dead-end {
  display: flex;
  align-items: center;
  justify-content: space-between;
  gap: 0.5rem;
  padding-inline: 0.7rem 0.3rem;
  border-radius: var(--radius);
  background: var(--lost);
  font-size: 0.85rem;
  font-weight: 700;
  line-height: 1.15;
  text-align: start;
}

.dead-end .advice { padding: 0; background: none; }
.dead-end :global(button) { flex: none; min-height: 2.3rem; height: auto; margin-bottom: 3px; padding: 0 0.5rem; font-size: inherit; }

@keyframes beckon { to { outline-offset: 5px; } }

/* On a phone, all of this has to fit in with the kitchen. */
@media (orientation: portrait), (max-height: 500px) {
  .turns button { min-height: 3rem; }
  .aside { min-height: 3rem; font-size: 0.9rem; line-height: 1.2; }
  .keys { display: none; }
}
