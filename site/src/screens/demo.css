.demo { position: relative; width: 100%; max-width: 27rem; margin-inline: auto; }
.demo button { position: absolute; right: -0.3rem; bottom: -0.3rem; width: 2.75rem; border-radius: 50%; }
.paused :global(*) { animation-play-state: paused !important; }
