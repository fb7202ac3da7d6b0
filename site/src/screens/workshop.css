/* It's just as tall as the line that it stands in for, so no square moves when it goes. */
.eyebrow.reminder {
  width: fit-content;
  padding-inline: 0.5rem;
  border-radius: 0.4rem;
  background: var(--butter);
  color: var(--ink);
  letter-spacing: 0;
  text-transform: none;
}

.brushes { display: grid; grid-template-columns: repeat(6, minmax(0, 1fr)); gap: 0.15rem; }

.brushes button {
  display: grid;
  gap: 0.2rem;
  justify-content: stretch;
  padding: 0.3rem 0.15rem;
  border: 2px solid transparent;
  border-radius: 0.6rem;
  font-size: 0.72rem;
  text-align: center;
}

.brushes [aria-pressed="true"] { border-color: var(--edge); background: var(--butter); color: var(--ink); }

.tools { display: grid; grid-auto-flow: column; grid-auto-columns: 1fr; gap: 0.6rem; }
.tools select { height: 100%; border: 2px solid var(--edge); box-shadow: 0 3px 0 var(--edge); font-weight: 700; }

.remark {
  display: grid;
  place-items: center;
  min-height: 3.6rem;
  padding: 0.3rem 0.8rem;
  border-radius: var(--radius);
  background: var(--well);
  font-weight: 700;
  text-align: center;
}

.remark.good { background: var(--done); }
