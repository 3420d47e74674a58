stop { stop-color: var(--flush); }

/* Anyone who has asked for less motion sees the flush at this strength, holding still. */
.flush { opacity: 0.6; pointer-events: none; animation: flush var(--ripple-period) infinite backwards ease-in-out; }

.flush[data-color="red"] { fill: url(#flush-red); }
.flush[data-color="gold"] { fill: url(#flush-gold); }
.flush[data-color="blue"] { fill: url(#flush-blue); }

@keyframes flush {
  0%, 70%, 100% { opacity: 0.15; }
  20% { opacity: 1; }
}
