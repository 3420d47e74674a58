.face {
  fill: var(--flush);
  stroke: color-mix(in oklab, var(--flush) 55%, var(--ink));
  stroke-width: 2.5;
  stroke-linejoin: round;
  transition: fill 0.2s;
}

.shine { fill: white; opacity: 0.13; }
.emblem { fill: color-mix(in oklab, var(--flush) 50%, var(--ink)); }

[data-color="blank"] .face { stroke: #9bb0a3; }
[data-color="blank"] .shine { opacity: 0.05; }

.given .face { stroke: var(--bone); stroke-width: 4.5; }
.given .emblem { fill: var(--bone); stroke: color-mix(in oklab, var(--flush) 50%, var(--ink)); stroke-width: 3; paint-order: stroke; }

/* A plate with notes goes dark, so that they stand out and it can't be taken for a colored one. */
.noted .face { fill: #0c1a17; }
.crossed { fill: var(--flush); stroke: var(--flush); stroke-width: 1; stroke-linejoin: round; }
[data-color="gold"] .crossed, [data-color="red"] .crossed { stroke-width: 2.5; }
.slash { stroke: var(--bone); stroke-width: 2.5; stroke-linecap: round; }
