/* The chart is 720 by 820, and the river's mouth is 700 down it. */
.landscape {
  container-type: size;
  display: grid;
  place-items: end center;
  overflow: clip;
  isolation: isolate;
  background: linear-gradient(light-dark(#f1ebcf, #1b2733), light-dark(#e3e6b9, #1f302f) 22%, light-dark(#d6e0a8, #20352c));

  /* The sea below the mouth has at least this much room, for the tallest bubble and the banner. */
  --least-sea: 8em;
}

/* The sheet is as large as fits, and the scenery spills over its edges to fill the rest. */
.sheet {
  --width: min(100cqw, 100cqh * 720 / 820, (100cqh - var(--least-sea)) * 720 / 700);
  container-type: inline-size;
  position: relative;
  width: var(--width);
  aspect-ratio: 720 / 820;
  margin-bottom: max(0px, var(--least-sea) - var(--width) * 120 / 720);
  font-size: clamp(11px, min(2.3cqw, 2cqh), 17px);
}

svg { position: absolute; inset: 0; width: 100%; height: 100%; overflow: visible; will-change: transform }

/* The bubble can be as wide as the map, so the banner has a row of its own. */
.offing {
  position: absolute;
  inset: calc(100% * 700 / 820) 0 auto;
  height: max(var(--least-sea), 100% * 120 / 820);
  display: grid;
  grid-template: 1fr auto / 100%;
  place-items: center;
  padding: 0.35em 0.25em 0.25em;
  isolation: isolate;
  pointer-events: none;
}

@media (max-width: 800px) {
  .landscape { height: min(100vw * 700 / 720 + 8 * max(11px, 2.3vw), 40rem) }
}
