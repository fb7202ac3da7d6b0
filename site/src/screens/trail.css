.trail {
  display: flex;
  /* Room for a scroll bar is always left, so that the buttons don't move when one is needed. */
  overflow: scroll hidden;
  scrollbar-color: var(--faint) transparent;
  overscroll-behavior-x: contain;
  scrollbar-width: thin;
  border-radius: var(--radius);
  background: var(--well);
}

.stretch { display: flex; flex: none; height: 2.75rem; }
.long .stretch { content-visibility: auto; }

button {
  position: relative;
  display: grid;
  place-content: center;
  justify-items: center;
  gap: 0;
  width: calc(var(--mark-width) - 4px);
  min-height: 0;
  margin: 3px 2px;
  padding: 0;
  border: 1px solid var(--faint);
  border-radius: 0.6rem;
  background: var(--card);
  font-size: 11px;
  font-weight: 700;
  line-height: 1;
  touch-action: manipulation;
}

button:focus-visible { outline: 3px solid var(--ring); outline-offset: -1px; }
button :global(svg) { width: 1.1rem; height: 1.1rem; margin: 0; stroke-width: 2.75; }

/* The edges differ too, so that no color is needed to tell them apart. */
.present { border: 3px solid var(--edge); background: var(--butter); color: var(--ink); }
.ahead { border-style: dashed; background: none; color: var(--muted-foreground); font-weight: 400; }
.ahead :global(svg) { stroke-width: 1.75; }

/* The cross is made of borders, which outlast a high-contrast theme, and lies behind the arrow. */
.crossed { isolation: isolate; }

.crossed::before, .crossed::after {
  content: "";
  position: absolute;
  z-index: -1;
  inset: calc(50% - 1px) -8% auto;
  border-top: 2px solid var(--tomato);
  rotate: 47deg;
}

.crossed::after { rotate: -47deg; }
