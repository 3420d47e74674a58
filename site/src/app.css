.page { position: relative; isolation: isolate; min-height: 100dvh; background: var(--meadow); color: var(--bone); }
header, main { max-width: 84rem; margin-inline: auto; padding-inline: 1.5rem; }

header {
  display: flex;
  align-items: start;
  justify-content: space-between;
  gap: 0.5rem 1rem;
  height: calc(var(--sky-height) - 1rem);
  padding-top: 1rem;
}

h1 { font-size: 2rem; line-height: 1.15; letter-spacing: -0.01em; }
hgroup p { margin: 0; color: #f6e3d4; }
.menu { display: flex; gap: 0.5rem; }

/* Where there's room, the card is wide enough for each of a hint's sentences to take one line. */
.table { display: grid; grid-template-columns: minmax(0, 1fr) clamp(25rem, 34vw, 29rem); gap: 1.5rem; padding-block: 0.5rem 1rem; }
.play, aside { display: flex; flex-direction: column; align-self: start; gap: 0.625rem; }

/* In a flex column, the checklist's container query would only see its least height. */
aside { display: grid; grid-template: auto 1fr / minmax(0, 1fr); min-height: var(--play-height); }

@media (width < 62rem) {
  header, main { max-width: 46rem; }
  .table { grid-template-columns: minmax(0, 1fr); gap: 0.625rem; }
  h1 { font-size: 1.6rem; line-height: 2.5rem; }
  hgroup p { display: none; }
  aside { min-height: 0; }
}

@media (width < 46rem) {
  header { flex-direction: column; align-items: center; justify-content: start; padding-top: 0.625rem; }
  header, main { padding-inline: 0.375rem; }
  h1 { font-size: 1.45rem; line-height: 1.15; }
  .menu { gap: 0.25rem; }
}
