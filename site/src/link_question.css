/* The question is in the sky, and hardly dims the herd, so the player can see what they'd lose. */
.question { width: 24rem; margin-block: 0.5rem auto; padding: 0.75rem; background: var(--panel); color: var(--bone); }
.question::backdrop { background: #00000026; backdrop-filter: none; }

h2 { margin: 0; font-size: min(1.2rem, 4.4vw); line-height: 1.3; text-align: center; }
.answers { display: grid; grid-template-columns: 1fr 1fr; gap: 0.5rem; margin-top: 0.625rem; }
