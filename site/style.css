@import "stet/look";

@palette { color: #d6452f; gray: warm }

:root {
  --ink: #3b2a26;
  --butter: #ffd93d;
  --tomato: #e4573f;
  --radius: 0.8rem;
  --font-sans: ui-rounded, "Nunito", "Segoe UI", system-ui, sans-serif;
  --font-heading: "Cooper Black", "Iowan Old Style", Georgia, serif;
  --background: light-dark(#fff4dc, #211a1c);
  --foreground: light-dark(var(--ink), #f7ecdc);
  --card: light-dark(#fffdf7, #33292b);
  --well: light-dark(#f8e6bf, #33292b);
  --done: light-dark(#cdebd3, #24493a);
  --lost: light-dark(#fbd5c8, #5a2c25);
  --faint: light-dark(#b39a73, #85716d);
  --star-edge: light-dark(var(--ink), var(--butter));
  --edge: light-dark(var(--ink), #0e0a0b);
}

h1, h2, h3, p { margin: 0; }
h1, h2, h3 { font-family: var(--font-heading); font-weight: 800; }
h1 { font-size: clamp(1.6rem, 4.5vw, 2.4rem); line-height: 1.1; }
.eyebrow { color: var(--primary-text); font-size: 0.8rem; font-weight: 700; letter-spacing: 0.06em; text-transform: uppercase; }
.tip { margin-top: 0.5rem; font-size: 1.05rem; }

/* Buttons are chunky, and sink when they're pressed. */
:is(button, .button):where(:not(.ghost, .plain)) {
  --face: var(--card);
  min-height: 2.75rem;
  border: 2px solid var(--edge);
  background: var(--face);
  box-shadow: 0 3px 0 var(--edge);
  font-weight: 700;
  touch-action: manipulation;

  &.primary { --face: var(--primary); }
  &:hover:not(:disabled) { filter: brightness(1.05); }
  &:active:not(:disabled) { translate: 0 3px; box-shadow: none; }
}

/* A kitchen with its heading and controls beside it, or on a phone above and below it. */
.bench {
  --stage: clamp(15rem, min(100dvh - 6.5rem, 100vw - 27rem), 56rem);
  display: grid;
  grid-template: "stage heading" auto "stage controls" auto / var(--stage) 21rem;
  gap: 1rem 3rem;
  justify-content: center;
  padding: 0.5rem 1rem 1.5rem;
}

.bench .heading { grid-area: heading; align-self: end; }
.bench .stage { grid-area: stage; align-self: center; position: relative; }
.bench .controls { grid-area: controls; display: grid; gap: 0.9rem; align-content: start; }

/* A game that has just been reopened is simply there. These animations are cut to nothing and not
   turned off, or they would all start at the next move. */
.as-left { --entrance: 0s; }

/* A phone on its side has barely the height for the buttons, and a small window barely the width. */
@media (orientation: landscape) and ((max-height: 500px) or (max-width: 42rem)) {
  :root { font-size: 80%; }
  .bench { row-gap: 0.5rem; padding-block: 0 0.5rem; }
  .bench h1 { font-size: 1.6rem; }
  .playing .controls { gap: 0.45rem; }
}

/* Under 34rem, even the smaller controls leave no room for a kitchen beside them. */
@media (orientation: portrait), (max-width: 34rem) {
  .bench {
    --stage: clamp(15rem, 100dvh - 25rem, 100vw - 2rem);
    grid-template: "heading" auto "stage" auto "controls" auto / minmax(0, max(30rem, var(--stage)));
    gap: 0.8rem;
    padding-top: 0;
  }

  .bench .stage { width: var(--stage); max-width: 100%; justify-self: center; }
  .bench .controls { gap: 0.7rem; }
  .bench.playing { --stage: clamp(15rem, 100dvh - 31rem, 100vw - 2rem); gap: 0.5rem; padding-bottom: 0.25rem; }
  .playing .controls { gap: 0.45rem; }
  .tip { margin-top: 0.2rem; font-size: 0.95rem; }
}

/* Every drawing has the same dark outline, unless a shape says otherwise. */
.art {
  fill: none;
  stroke: var(--ink);
  stroke-width: 3;
  stroke-linecap: round;
  stroke-linejoin: round;
  display: block;
  overflow: visible;
}

@media (prefers-reduced-motion: reduce) {
  * { animation: none !important; }
}
