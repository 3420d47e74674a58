.animal { pointer-events: none; }
.hide-0 { --hide: #7fa36b; }
.hide-1 { --hide: #6c9c84; }
.hide-2 { --hide: #98a26a; }

.fern { fill: #2b5243; }
.shadow { fill: #04120f; opacity: 0.35; }

.body {
  fill: var(--hide);
  stroke: color-mix(in oklab, var(--hide) 35%, var(--ink));
  stroke-width: 2.5;
  stroke-linejoin: round;
  stroke-linecap: round;
}

.far .body { fill: color-mix(in oklab, var(--hide) 62%, var(--ink)); }
.far .toes { opacity: 0.4; }
.belly { fill: var(--bone); opacity: 0.22; }
.spikes { fill: #e4d9b8; stroke: #4b5540; stroke-width: 2; stroke-linejoin: round; }
.toes { stroke: #e4d9b8; stroke-width: 5; stroke-linecap: round; }
.cheek { fill: #f2907a; opacity: 0.45; }
.glint { fill: white; }
.smile { fill: none; stroke: var(--ink); stroke-width: 2.4; stroke-linecap: round; }

.eye {
  fill: var(--ink);
  transform-origin: -66px 45px;
  animation: blink 7s calc(var(--row) * 2.3s) infinite;
}

@keyframes blink {
  0%, 96%, 100% { transform: none; }
  98% { transform: scaleY(0.1); }
}

.nodding {
  transform-origin: -40px 52px;
  animation: nod var(--ripple-period) calc(var(--row) * 200ms) infinite ease-in-out;
}

@keyframes nod {
  0%, 45%, 100% { transform: none; }
  15% { transform: rotate(12deg); }
}
