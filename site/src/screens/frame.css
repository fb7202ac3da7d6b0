.frame { outline: none; }

.bar {
  display: flex;
  align-items: center;
  gap: 0.4rem;
  max-width: 72rem;
  margin-inline: auto;
  padding: 0.7rem 1rem;
}

.bar :is(button, .button) { background: none; color: inherit; }
.bar :is(button, .button):hover { background: var(--well); }

.logo {
  display: flex;
  align-items: center;
  gap: 0.6rem;
  margin-inline-end: auto;
  color: inherit;
  font: 700 1.15rem var(--font-heading);
  text-decoration: none;
}

.logo :global(svg) { width: 2.5rem; flex: none; }

.notice {
  position: fixed;
  z-index: 10;
  inset: auto 0 0.25rem;
  display: flex;
  align-items: center;
  gap: 0.8rem;
  width: fit-content;
  max-width: calc(100% - 1rem);
  margin-inline: auto;
  padding: 0.15rem 0.4rem 0.3rem 1rem;
  border: 2px solid var(--edge);
  border-radius: var(--radius);
  background: var(--lost);
  font-size: 0.9rem;
  line-height: 1.15;
}

.notice button { flex: none; min-height: 2rem; }

@media (max-width: 560px) {
  .label { position: absolute; width: 1px; overflow: hidden; clip-path: inset(50%); }
}
