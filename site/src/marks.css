.mark, .no-mark { --cord: var(--bone); pointer-events: none; stroke-linecap: round; }
.broken { --cord: var(--alarm); filter: drop-shadow(0 0 6px var(--alarm)); }
.cited { --cord: var(--hint); }
.no-mark .line { stroke-dasharray: 1 8; }
.casing { stroke: var(--ink); stroke-width: 8; opacity: 0.6; }
.line { stroke: var(--cord); stroke-width: 4; }
circle { fill: var(--cord, var(--bone)); stroke: var(--ink); stroke-width: 2; }
.sign { stroke: var(--ink); stroke-width: 3; }
