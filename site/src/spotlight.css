.band {
  fill: none;
  stroke: var(--band);
  stroke-width: 80;
  stroke-linecap: round;
  stroke-linejoin: round;
  opacity: 0.6;
  filter: drop-shadow(0 0 7px var(--band));
  pointer-events: none;
}

.repeat { --band: var(--alarm); animation: throb 1.4s infinite alternate ease-in-out; }

@keyframes throb { to { opacity: 0.85; } }

.found { --band: var(--bone); opacity: 0.4; }
.only-home { --band: var(--hint); }
.preview { --band: var(--bone); opacity: 0; transition: opacity 0.15s; }
.tag:is(:hover, :focus-visible) .preview { opacity: 0.3; }

.tag { cursor: pointer; outline: none; }
.target { fill: transparent; }
.tag-face { fill: var(--ink); stroke: var(--bone); stroke-width: 2; stroke-linejoin: round; }
.tag:is(:hover, :focus-visible) .tag-face { fill: var(--bone); }
.tag-shape { animation: appear 0.2s; }

/* A note's cross isn't the single line, or the color, of a home that a hint rules out. */
.struck .tag-face { stroke-dasharray: 5 4; }
.struck .run { opacity: 0.75; }
.cross { stroke: var(--bone); stroke-width: 3; stroke-linecap: round; }
.tag:is(:hover, :focus-visible) .cross { stroke: var(--ink); }

@keyframes appear { from { opacity: 0; } }
