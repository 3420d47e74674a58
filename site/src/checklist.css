/* The rows give up some height when a hint needs it. */
.panel { display: flex; flex-direction: column; padding: 0.75rem; }
header { display: flex; align-items: center; gap: 0.75rem; padding: 0 0.25rem 0.5rem; }
progress { flex: 1; height: 0.375rem; }
.tally { color: var(--soft); font-variant-numeric: tabular-nums; white-space: nowrap; }

ul { display: grid; flex: 1; grid: auto-flow 1fr / repeat(3, minmax(0, 1fr)); gap: 4px; margin: 0; padding: 0; list-style: none; }
li { margin: 0; }

.entry {
  --tone: var(--bone);
  display: grid;
  grid-template: "run map" auto "count map" auto / 3.5rem minmax(0, 1fr);
  align-content: center;
  place-items: center;
  gap: 1px 0.375rem;
  width: 100%;
  height: 100%;
  min-height: 2.5rem;
  padding: 0 0.45rem;
  border-radius: 10px;
  background: #ffffff0f;
  color: var(--tone);
  transition: background 0.2s;
}

.entry:hover { background: #ffffff1f; }
.entry[aria-pressed="true"] { background: #ffffff24; box-shadow: inset 0 0 0 2px var(--bone); }

.run { grid-area: run; width: 100%; height: auto; transition: opacity 0.3s; }
.count { grid-area: count; font-size: 0.8rem; font-weight: 600; line-height: 1.1; }
.map { grid-area: map; width: 100%; height: 2.25rem; stroke-linecap: round; }
.dots { stroke: #ffffff26; stroke-width: 3.5; }
.lit { stroke: var(--tone); stroke-width: 6.5; }

[data-status="placed"] { --tone: #6fd3a2; background: none; }
[data-status="placed"] .run { opacity: 0.38; }
.solved [data-status="placed"] .run { opacity: 1; }

[data-status="repeated"], [data-status="stranded"] {
  --tone: var(--alarm);
  background: color-mix(in srgb, var(--alarm) 20%, transparent);
}

[data-status="crossed_out"] { --tone: var(--alarm); }
[data-status="crossed_out"]:not(:focus-visible) { outline: 1px dashed var(--alarm); outline-offset: -1px; }

/* Beside the herd, the checklist has the height that the card leaves it. */
@media (width >= 62rem) {
  .panel { container-type: size; min-height: 20rem; }
}

@container (height < 27rem) {
  ul { gap: 2px 4px; }
  .entry { grid-template: "run count map" auto / 2.9rem 1rem minmax(0, 1fr); gap: 3px; min-height: 0; padding: 0 0.3rem; }
  .map { height: clamp(1.5rem, (100cqh - 6rem) / 9, 2.25rem); }
}

/* Below the herd, there's a row for each first color. */
@media (width < 62rem) {
  .panel { padding: 0.5rem 0.375rem; }
  ul { grid-template-columns: repeat(9, minmax(0, 1fr)); gap: 2px; }
  .entry { grid-template: "run" "map" "count" / minmax(0, 1fr); padding: 0.25rem 2px 0.125rem; border-radius: 7px; }
  .run { max-width: 3.5rem; }
  .map { height: 2.5rem; }
}

/* Nine maps across a phone would be too small to read, so it has three, as beside the herd. */
@media (width < 40rem) {
  ul { grid-template-columns: repeat(3, minmax(0, 1fr)); gap: 3px; }
  .entry { grid-template: "run map" auto "count map" auto / 2.6rem minmax(0, 1fr); gap: 0 3px; padding: 3px; }
  .dots { stroke: #ffffff40; }
}
