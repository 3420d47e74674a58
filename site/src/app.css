.page { position: relative; isolation: isolate; min-height: 100dvh; background: var(--meadow); color: var(--bone); }
header, main { max-width: 84rem; margin-inline: auto; padding-inline: 1.5rem; }

header {
  display: flex;
  align-items: start;
  justify-content: space-between;
  gap: 0.5rem 1rem;
  height: calc(var(--sky-height) - 1rem);
  padding-top: 1rem;
}

h1 { font-size: 2rem; line-height: 1.15; letter-spacing: -0.01em; }
hgroup p { margin: 0; color: #f6e3d4; }

.table { display: grid; grid-template-columns: minmax(0, 1fr) 25rem; gap: 1.5rem; padding-block: 0.5rem 1rem; }
aside { min-height: min(100dvh - var(--sky-height) - 0.5rem, 48rem); align-self: start; }
.play, aside { display: flex; flex-direction: column; gap: 0.625rem; }
.menu { display: flex; gap: 0.5rem; }
