.copy { height: 2.5rem; min-height: 0; padding-inline: 0.75rem; border-radius: 14px; background: var(--glass); color: var(--bone); white-space: nowrap; }

.by-hand { width: 36rem; background: var(--panel); color: var(--bone); }
p { margin: 0.25rem 0 0.75rem; color: var(--soft); }
textarea { width: 100%; min-height: 4rem; resize: none; word-break: break-all; }
.primary { margin-top: 1rem; }

@media (width < 46rem) {
  .copy { height: 1.875rem; padding-inline: 0.5rem; border-radius: 11px; font-size: 0.8125rem; }
}

@media (width < 24rem) {
  .copy :global(svg) { display: none; }
}
