.toolbar { display: flex; flex-wrap: wrap; align-items: center; justify-content: center; gap: 0.5rem 1rem; }
.brushes { display: flex; gap: 2px; padding: 4px; border-radius: 16px; background: var(--panel); }

.brush { display: grid; place-items: center; width: 2.75rem; height: 2.75rem; padding: 0; border-radius: 12px; }
.brush:hover { background: #ffffff12; }
.brush[aria-pressed="true"] { background: #ffffff1f; box-shadow: inset 0 0 0 2px var(--bone); }
.brush svg { width: 1.8rem; height: 1.8rem; }

.cycle path { fill: none; stroke: var(--flush); stroke-width: 3; stroke-linecap: round; stroke-linejoin: round; }
