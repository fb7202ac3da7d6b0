.body { transform-origin: 0 50px; }
.landed { animation: land var(--entrance, 0.28s) ease-out; }

@keyframes land { 25% { scale: 1.1 0.84; } 65% { scale: 0.97 1.04; } }
