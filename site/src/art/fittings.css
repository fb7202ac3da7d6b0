.shell { fill: #bcd9cb; stroke-width: 6; }
.tiles { fill: #fff6e6; stroke: none; }
.checks { fill: var(--tomato); stroke: none; }
.back-wall { fill: #e7f3ec; stroke: none; }
.grout { stroke: #cfe3d8; stroke-width: 2.5; }

/* The window is only there to show how far the room has turned, so it's kept faint. */
.window { opacity: 0.5; stroke: none; }
.sky { fill: #bfe3f5; }
.sun { fill: #fff0a8; }
.hill { fill: #b4dfb0; }
.sash { stroke: #fff; stroke-width: 8; }

.worktop { fill: #dba968; }
.door { fill: #4fae9b; stroke-width: 2.5; }
.panel { stroke: #35897a; stroke-width: 2.5; }
.knob { fill: #fff6e6; stroke-width: 2; }

.for-cat { --frame: #e2718a; --back: #ffdfe3; }
.for-toast { --frame: #4c86d0; --back: #cfe3fb; }
.cubby { fill: var(--frame); }
.cubby-back { fill: var(--back); stroke: none; }
.cushion { fill: #e2718a; stroke-width: 2.5; }
.wicker { fill: #d9a05b; }
.weave { stroke: #9d662c; stroke-width: 2; }
.china { fill: #fff; stroke-width: 2.5; }
.rim { stroke: #4c86d0; stroke-width: 2.5; }
.wanted { stroke: var(--ink); stroke-width: 2; stroke-dasharray: 3 4.5; opacity: 0.6; }
.arriving { animation: arrive var(--entrance, 0.35s) ease-out; }

.splat { fill: var(--butter); transform-origin: 0 50px; animation: splat var(--entrance, 0.25s) ease-out; }

@keyframes arrive { from { scale: 1.45; } 60% { scale: 0.92; } }
@keyframes splat { from { scale: 0.3; } }
