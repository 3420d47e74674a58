nav { display: flex; align-items: center; gap: 0.5rem; }

.stepper, nav :global([role="tablist"]) {
  display: flex;
  align-items: center;
  gap: 0;
  height: 2.5rem;
  margin: 0;
  padding: 4px;
  border: 0;
  border-radius: 14px;
  background: var(--glass);
  box-shadow: none;
}

nav :global([role="tab"]) {
  height: 2rem;
  min-height: 0;
  margin: 0;
  padding: 0 0.75rem;
  border: 0;
  border-radius: 10px;
  color: var(--bone);
  box-shadow: none;
}

nav :global([role="tab"][aria-selected="true"]) { background: var(--bone); color: var(--ink); }

.stepper button { width: 2rem; height: 2rem; min-width: 0; min-height: 0; }
.herd-number { min-width: 3.5rem; font-weight: 500; text-align: center; white-space: nowrap; }

@media (width < 46rem) {
  nav { gap: 0.25rem; }
  nav :global([role="tab"]) { padding-inline: clamp(0.25rem, 5vw - 0.75rem, 0.75rem); font-size: 0.875rem; }
  .stepper button { width: 1.6rem; }
  .herd-number { font-size: 0.875rem; }
}
