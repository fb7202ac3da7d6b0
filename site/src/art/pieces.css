.crust { fill: #b9702f; }
.crumb { fill: #f4cf8f; stroke: none; }
.butter { fill: var(--butter); }
.shine { stroke: #fff; stroke-width: 3.5; }
.dot { fill: var(--ink); stroke: none; }
.cheek { fill: #f0957d; stroke: none; }
.smile { stroke-width: 2.5; }

.steel { fill: #d9e2ea; stroke-width: 2.6; }
.handle { fill: var(--tomato); }
.rivet { fill: #fff; stroke: none; }

.field { fill: #fff3b0; stroke: #e9a800; stroke-width: 4; animation: glow 0.9s infinite alternate; }
.whirl { stroke: #f7c630; stroke-dasharray: 40 46; }
.spinning { animation: spin 3.2s linear infinite; }

@keyframes spin { to { rotate: 360deg; } }
@keyframes glow { to { fill: #fffbe2; stroke: #ffc61a; } }
