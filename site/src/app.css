.page { position: relative; isolation: isolate; min-height: 100dvh; background: var(--meadow); color: var(--bone); }
header, main { max-width: 84rem; margin-inline: auto; padding-inline: 1.5rem; }

header {
  display: flex;
  align-items: start;
  gap: 0.5rem;
  height: calc(var(--sky-height) - 1rem);
  padding-top: 1rem;
}

hgroup { margin-inline-end: auto; }
h1 { font-size: 2rem; line-height: 1.15; letter-spacing: -0.01em; }
hgroup p { margin: 0; color: #f6e3d4; }
.menu { display: flex; gap: 0.5rem; }

/* Where there's room, the card is wide enough for each of a hint's sentences to take one line. */
.table { display: grid; grid-template-columns: minmax(0, 1fr) clamp(25rem, 34vw, 29rem); gap: 1.5rem; padding-block: 0.5rem 1rem; }
.play, aside { display: flex; flex-direction: column; align-self: start; gap: 0.625rem; }

/* In a flex column, the checklist's container query would only see its least height. */
aside { display: grid; grid-template: auto 1fr / minmax(0, 1fr); min-height: var(--play-height); }

/* Notices go in the sky, where they cover neither a hint nor the checklist. */
@media (width >= 62rem) {
  .page :global(.toasts) { --toasts-inset: 4rem auto auto calc(50vw - 11rem); }

  /* A link's question has the sky to itself. */
  .page:has(:global(.question)) :global(.toasts) { --toasts-inset: auto 1rem 1rem auto; }
}

/* Copy link stays beside the title, and the menu has a row of its own. */
@media (width < 62rem) {
  header, main { max-width: 46rem; }
  header { flex-wrap: wrap; align-content: start; align-items: center; }
  .menu { flex-basis: 100%; justify-content: end; }
  .table { grid-template-columns: minmax(0, 1fr); gap: 0.625rem; }
  h1 { font-size: 1.6rem; line-height: 2.5rem; }
  hgroup p { display: none; }
  aside { min-height: 0; }
}

@media (width < 46rem) {
  header { justify-content: center; gap: 0.375rem 0.75rem; padding-top: 0.5rem; }
  hgroup { margin-inline-end: 0; }
  header, main { padding-inline: 0.375rem; }
  h1 { font-size: min(1.45rem, 5.4vw); line-height: 1.15; }
  .menu { justify-content: center; gap: 0.25rem; }
}
