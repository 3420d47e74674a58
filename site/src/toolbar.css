/* The herd leaves room for just one row, so the tools get narrower if they have to. */
.toolbar { display: flex; align-items: center; justify-content: center; gap: 0.5rem; }
.tray { display: flex; min-width: 0; gap: 2px; padding: 4px; border-radius: 16px; background: var(--panel); }

.tool { display: grid; flex: 0 1 auto; place-items: center; width: 2.75rem; min-width: 0; height: 2.75rem; padding: 0; border-radius: 12px; }
.tool:enabled:hover { background: #ffffff12; }
.tool[aria-pressed="true"] { background: #ffffff1f; box-shadow: inset 0 0 0 2px var(--bone); }
.tool :global(svg) { width: 1.25rem; height: 1.25rem; }
.tool svg { width: min(1.8rem, 80%); height: 1.8rem; }
.notes { align-content: center; gap: 1px; font-size: 0.6875rem; font-weight: 600; line-height: 1; }
.notes[aria-checked="true"], .notes[aria-checked="true"]:enabled:hover { background: var(--bone); color: var(--ink); }
.primary { flex: none; height: 3.25rem; padding-inline: 1.1rem; border-radius: 16px; font-size: 1rem; font-weight: 600; }

.cycle path { fill: none; stroke: var(--flush); stroke-width: 3; stroke-linecap: round; stroke-linejoin: round; }

@media (width < 46rem) {
  .toolbar { gap: 0.25rem; }
  .tray { gap: 0; padding: 3px; }
  .tool { width: min(2.5rem, (100vw - 5.75rem) / 9); height: 2.5rem; }
  .notes { font-size: min(0.6875rem, 2.7vw); }
  .primary { height: 2.875rem; padding-inline: 0.7rem; }
  .primary :global(svg) { display: none; }
}
