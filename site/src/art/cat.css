.cat { --lids: var(--ink); }
.ginger { --fur: #f59e42; --shade: #d97724; --muzzle: #fff1dc; }
.smoke { --fur: #a9b4c6; --shade: #7d8aa1; --muzzle: #f1f4f9; }
.cream { --fur: #fffaf0; --shade: #d8b896; --muzzle: #f3dfc6; }
.sooty { --fur: #5c5566; --shade: #463f50; --muzzle: #f1edf5; --lids: #f1edf5; }

.fur { fill: var(--fur); }
.shade { fill: var(--shade); }
.muzzle { fill: var(--muzzle); stroke: none; }
.pink { fill: #f2838f; stroke: none; }
.eye { fill: #fffbe0; stroke: none; }
.pupil { fill: var(--ink); stroke: none; }
.stripes { stroke: var(--shade); stroke-width: 3.5; }
.tail-edge { stroke-width: 14; }
.tail-fur { stroke: var(--fur); stroke-width: 8; }
.whiskers { stroke-width: 1.3; }
.mouth { stroke-width: 1.8; }
.lids { stroke: var(--lids); stroke-width: 2.5; }
.snore { stroke-width: 2.5; animation: snore 2.6s ease-out infinite; }

.tail { transform-origin: -28px 10px; animation: swish 2.4s ease-in-out infinite alternate; }
.blinking { transform-origin: 0 -3px; animation: blink 4.7s infinite; }
.breathing { transform-origin: 0 28px; animation: breathe 1.3s ease-in-out infinite alternate; }
.smoke :is(.tail, .blinking) { animation-delay: -1.5s; }
.cream :is(.tail, .blinking) { animation-delay: -2.9s; }

.legs { transition: rotate 0.12s; }
.back { transform-origin: -20px 16px; }
.front { transform-origin: 18px 16px; }
.startled .back { rotate: 28deg; }
.startled .front { rotate: -28deg; }

@keyframes swish { to { rotate: 12deg; } }
@keyframes blink { 0%, 94%, 100% { scale: 1; } 97% { scale: 1 0.1; } }
@keyframes breathe { to { scale: 1.02 1.07; } }
@keyframes snore { 0% { opacity: 0; translate: 8px 10px; } 40% { opacity: 1; } 100% { opacity: 0; } }
