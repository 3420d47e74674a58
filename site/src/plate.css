.face {
  fill: var(--flush);
  stroke: color-mix(in oklab, var(--flush) 55%, var(--ink));
  stroke-width: 2.5;
  stroke-linejoin: round;
  transition: fill 0.2s;
}

.shine { fill: white; opacity: 0.13; }
.emblem { fill: color-mix(in oklab, var(--flush) 50%, var(--ink)); }

[data-color="blank"] .face { stroke: #9bb0a3; }
[data-color="blank"] .shine { opacity: 0.05; }

.given .face { stroke: var(--bone); stroke-width: 4.5; }
.given .emblem { fill: var(--bone); stroke: color-mix(in oklab, var(--flush) 50%, var(--ink)); stroke-width: 3; paint-order: stroke; }
