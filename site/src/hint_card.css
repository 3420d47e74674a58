ol { margin: 0.25rem 0 0; padding: 0; list-style: none; counter-reset: reason; }
li { position: relative; margin: 0.2rem 0 0; color: var(--soft); line-height: 1.4; }
.pinned { padding-left: 1.65rem; counter-increment: reason; }

.pinned::before {
  content: counter(reason);
  position: absolute;
  left: 0;
  width: 1.2rem;
  border-radius: 50%;
  background: var(--hint);
  color: var(--ink);
  font: 700 0.8rem / 1.2rem var(--font-sans);
  text-align: center;
}
