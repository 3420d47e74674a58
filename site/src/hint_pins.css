.hint { pointer-events: none; }

.ring { fill: none; stroke: var(--tone); stroke-width: 5; filter: drop-shadow(0 0 6px var(--tone)); }
.answer { --tone: var(--hint); }
.wrong { --tone: var(--alarm); }
.note-ring { stroke-width: 4; }

.ghost { animation: beckon 0.9s infinite alternate ease-in-out; }
.strike { stroke: var(--hint); stroke-width: 3.5; stroke-linecap: round; }
.pin circle { fill: var(--hint); stroke: var(--ink); stroke-width: 2; }
.pin text { fill: var(--ink); font: 700 19px var(--font-sans); text-anchor: middle; }

@keyframes beckon { to { opacity: 0.55; } }
