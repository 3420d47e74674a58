svg {
  display: block;
  width: 100%;
  height: calc(var(--play-height) - 3.875rem);
  overflow: visible;
  user-select: none;
  touch-action: manipulation;
  -webkit-tap-highlight-color: transparent;
}

@media (width < 62rem) {
  svg { height: auto; max-height: max(26rem, 55dvh); }
}

/* The look fades whatever is disabled, but a given plate has to stay bright. */
.plate { opacity: 1; outline: none; }
.target { fill: transparent; }
.mover { transition: transform 0.15s, filter 0.15s; }
.plate[aria-disabled="false"] { cursor: pointer; }
.plate[aria-disabled="false"]:active .mover { transform: scale(0.94); }
.plate[aria-disabled="true"]:active .mover { transform: rotate(-5deg); }

@media (hover: hover) {
  .plate[aria-disabled="false"]:hover .mover { filter: brightness(1.18); }
}

.focus-ring { display: none; fill: #ffffff59; stroke: white; stroke-width: 5; pointer-events: none; }
.plate:focus-visible .focus-ring { display: inline; }

.solved .mover { animation: swell var(--ripple-period) infinite ease-in-out; }
.solved :global(.mark) { opacity: 0; transition: opacity 0.6s; }

@keyframes swell {
  0%, 40%, 100% { transform: none; filter: none; }
  16% { transform: scale(1.14, 1.26); filter: brightness(1.25); }
}
