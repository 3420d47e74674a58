.open { width: 2.5rem; height: 2.5rem; min-width: 0; min-height: 0; border-radius: 14px; background: var(--glass); color: var(--bone); }
.help { width: 36rem; background: var(--panel); color: var(--bone); }
h2 { outline: none; }

ul { display: grid; gap: 1.1rem; margin: 1rem 0; padding: 0; list-style: none; }
li { display: grid; grid-template-columns: minmax(5rem, 25%) 1fr; align-items: center; gap: 1rem; }
svg { width: 100%; height: auto; }
p { margin: 0; color: var(--soft); }
strong { display: block; color: var(--bone); }
.bracket { fill: none; stroke: var(--bone); stroke-width: 4; stroke-linecap: round; stroke-linejoin: round; }
.primary { margin-top: 1rem; }
