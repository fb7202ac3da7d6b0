.play {
  --stage: min(100dvh - 6.5rem, 100vw - 27rem, 56rem);
  display: grid;
  grid-template: "stage heading" 1fr "stage controls" 1fr / var(--stage) 21rem;
  gap: 1rem 3rem;
  justify-content: center;
  padding: 0.5rem 1rem 1.5rem;
}

.heading { grid-area: heading; align-self: end; }
.stage { grid-area: stage; align-self: center; position: relative; }
.controls { grid-area: controls; display: grid; gap: 0.9rem; align-content: start; }

@media (max-width: 760px) and (orientation: portrait) {
  .play {
    --stage: clamp(15rem, 100dvh - 25rem, 100vw - 2rem);
    grid-template: "heading" auto "stage" auto "controls" auto / minmax(0, 30rem);
    gap: 0.8rem;
    padding-top: 0;
  }

  .stage { width: var(--stage); max-width: 100%; justify-self: center; }
  .controls { gap: 0.7rem; }
}
