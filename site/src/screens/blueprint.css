.squares {
  position: absolute;
  inset: 0;
  display: grid;
  grid-template-columns: repeat(var(--size), minmax(0, 1fr));
  grid-auto-rows: minmax(0, 1fr);
  aspect-ratio: 1;
  margin: auto;
}

button { width: 100%; height: 100%; min-height: 0; border-radius: 10%; touch-action: manipulation; }

@media (hover: hover) {
  button:hover { background: rgb(255 217 61 / 0.35); }
}
