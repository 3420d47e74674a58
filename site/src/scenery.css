svg {
  position: absolute;
  inset: 0 0 auto;
  z-index: -1;
  width: 100%;
  height: var(--sky-height);
  background: linear-gradient(#1d2140, #513659 45%, #c4675a 75%, #f0a562 90%);
}

.sun { fill: #ffd58a; filter: drop-shadow(0 0 18px #ffb45e); }
.smoke { fill: none; stroke: #d9b3b8; stroke-width: 12; stroke-linecap: round; opacity: 0.2; }
.peaks { fill: #46344f; }
.hills { fill: #263c42; }
.fern, .ground { fill: var(--meadow); }
.trunk { fill: none; stroke: var(--meadow); stroke-width: 5; }
