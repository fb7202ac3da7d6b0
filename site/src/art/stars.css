.stars { display: inline-flex; gap: 0.1em; color: var(--faint); }
.stars :global(svg) { display: block; width: 1.1em; height: 1.1em; }
.earned { color: var(--star-edge); }
.earned :global(svg) { fill: var(--butter); stroke-width: 1.6; }
