@import "stet/look";

@palette { color: #4fae86 }

:root {
  --red: #ee5340;
  --gold: #f9c232;
  --blue: #4a9df8;
  --bone: #fbf3dc;
  --ink: #10201c;
  --meadow: #17302b;
  --panel: #10241f;
  --sky-height: 8.5rem;
  --radius: 12px;
  --font-heading: "Iowan Old Style", "Palatino Linotype", Palatino, Georgia, serif;
}

/* Anything that takes a plate's color says which one, and paints with --flush. */
[data-color="red"] { --flush: var(--red); }
[data-color="gold"] { --flush: var(--gold); }
[data-color="blue"] { --flush: var(--blue); }
[data-color="blank"] { --flush: #4a635a; }

html, body { background: var(--meadow); }

@media (prefers-reduced-motion: reduce) {
  * { animation: none !important; transition: none !important; }
}
