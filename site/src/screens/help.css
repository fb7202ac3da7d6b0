.help { width: 34rem; border: 3px solid var(--edge); background: var(--card); }
h2 { font-size: 1.6rem; outline: none; }
ul { display: grid; gap: 0.9rem; margin: 1rem 0; padding: 0; list-style: none; }
li { display: grid; grid-template-columns: 3.8rem 1fr; align-items: center; gap: 1rem; margin: 0; }
.footprints :global(svg) { display: block; width: 2.6rem; height: 2.6rem; margin: auto; }
.keys { display: grid; grid-template-columns: 1fr 1fr; gap: 0 2rem; }

@media (max-width: 560px) {
  .help { padding: 1rem 1rem 0; }
  ul { gap: 0.7rem; margin-bottom: 0; }
  li { grid-template-columns: 3rem 1fr; gap: 0.7rem; }
  .keys { display: none; }

  /* Where the rules still have to scroll, they pass behind the button. */
  .closing { position: sticky; bottom: 0; padding-block: 0.7rem 1rem; background: var(--card); }
}
