@import "stet/look";

@palette { color: #4fae86 }

:root {
  --red: #ee5340;
  --gold: #f9c232;
  --blue: #4a9df8;
  --alarm: #ff8ad8;
  --hint: #8df5d0;
  --bone: #fbf3dc;
  --soft: #c3d2c6;
  --ink: #10201c;
  --meadow: #17302b;
  --panel: #10241f;
  --glass: #0d1224b3;
  --sky-height: clamp(8.5rem, 10vw, 14rem);
  --play-height: clamp(30rem, 100dvh - var(--sky-height) - 0.5rem, 52rem);
  --ripple-period: 2.8s;
  --radius: 12px;
  --font-heading: "Iowan Old Style", "Palatino Linotype", Palatino, Georgia, serif;
}

@media (width < 46rem) {
  :root { --sky-height: 7.25rem; }
}

/* Anything that takes a plate's color says which one, and paints with --flush. */
[data-color="red"] { --flush: var(--red); }
[data-color="gold"] { --flush: var(--gold); }
[data-color="blue"] { --flush: var(--blue); }
[data-color="blank"] { --flush: #4a635a; }

html, body { background: var(--meadow); }

.panel { padding: 0.875rem 1rem; border: 1px solid #ffffff14; border-radius: 16px; background: var(--panel); }
.panel h2 { margin: 0; font-size: 1.2rem; line-height: 1.3; }

@media (prefers-reduced-motion: reduce) {
  * { animation: none !important; transition: none !important; }
}
