@import "stet/look";

@palette { color: #d6452f; gray: warm }

:root {
  --ink: #3b2a26;
  --butter: #ffd93d;
  --tomato: #e4573f;
  --radius: 0.8rem;
  --font-sans: ui-rounded, "Nunito", "Segoe UI", system-ui, sans-serif;
  --font-heading: "Cooper Black", "Iowan Old Style", Georgia, serif;
  --background: light-dark(#fff4dc, #211a1c);
}

/* Every drawing has the same dark outline, unless a shape says otherwise. */
.art {
  fill: none;
  stroke: var(--ink);
  stroke-width: 3;
  stroke-linecap: round;
  stroke-linejoin: round;
  overflow: visible;
}

@media (prefers-reduced-motion: reduce) {
  .art * { animation: none !important; }
}
