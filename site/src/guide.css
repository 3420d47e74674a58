/* The usual messages all fit this height, so the checklist holds still under a finger. */
.guide { min-height: 7.25rem; }
.guide :global(p) { margin: 0.25rem 0 0; line-height: 1.45; color: var(--soft); }
.guide :global(.alarm) { color: var(--alarm); }
.guide :global(button) { margin-top: 0.5rem; }

@media (width < 62rem) {
  .guide { min-height: 6.75rem; padding: 0.625rem 0.75rem; font-size: 0.875rem; }
  .guide :global(h2) { font-size: 1.05rem; }
}
