.scoreboard { display: flex; gap: 0.6rem; margin: 0; }

.scoreboard div {
  flex: 1;
  padding: 0.4rem 0.7rem;
  border-radius: var(--radius);
  background: var(--well);
  white-space: nowrap;
}

.scoreboard .done { background: var(--done); }
dt { font-size: 0.75rem; font-weight: 700; letter-spacing: 0.05em; text-transform: uppercase; }
dd { margin: 0; font-size: 1.5rem; font-weight: 800; line-height: 1.2; }
dd small { font-size: 0.85rem; font-weight: 500; }

/* It sits high on the kitchen, to leave the floor in view. */
.verdict {
  position: absolute;
  inset: 9% 0 auto;
  display: grid;
  gap: 0.7rem;
  justify-items: center;
  width: fit-content;
  max-width: 92%;
  margin-inline: auto;
  padding: 1.1rem 1.5rem 1.4rem;
  border: 3px solid var(--edge);
  border-radius: 1.3rem;
  background: var(--card);
  box-shadow: 0 0.5rem 0 rgb(59 42 38 / 0.25);
  text-align: center;
  animation: appear var(--entrance, 0.3s) cubic-bezier(0.3, 1.5, 0.6, 1);
}

.verdict h2 { font-size: clamp(1.3rem, 4vw, 1.9rem); }
.award { display: flex; font-size: clamp(1.6rem, 5vw, 2.4rem); }
.choices { display: flex; flex-wrap: wrap; justify-content: center; gap: 0.6rem; }

@keyframes appear { from { scale: 0.7; opacity: 0; } }

@media (orientation: portrait), (max-height: 500px) {
  .scoreboard div { padding-block: 0.15rem; }
  dt { line-height: 1.3; }
  dd { font-size: 1.3rem; }
}

/* A phone's kitchen can be small, so the panel may be wider, or it would hang down over Turns. */
@media (orientation: portrait) {
  .verdict { inset-inline: -2rem; max-width: min(20rem, 100vw - 2rem); padding-inline: 0.7rem; }
}
