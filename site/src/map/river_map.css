/* --chart-width, --chart-height and --mouth-y are chart.stet's measures, in the chart's own units. */
.landscape {
  container-type: size;
  display: grid;
  place-items: end center;
  overflow: clip;
  isolation: isolate;
  background: linear-gradient(light-dark(#f1ebcf, #1b2733), light-dark(#e3e6b9, #1f302f) 22%, light-dark(#d6e0a8, #20352c));

  --chart-sea: calc(var(--chart-height) - var(--mouth-y));

  /* The map's text is this percentage of its width, but no smaller than --least-text. */
  --text-percent: 2.3;
  --least-text: 11px;

  /* The sea below the mouth has at least this much room, for the tallest bubble and the banner. */
  --least-sea-ems: 8;
  --least-sea: calc(var(--least-sea-ems) * 1em);
}

/* The sheet is as large as fits, and the scenery spills over its edges to fill the rest. */
.sheet {
  --width: min(
    100cqw,
    100cqh * var(--chart-width) / var(--chart-height),
    (100cqh - var(--least-sea)) * var(--chart-width) / var(--mouth-y)
  );
  container-type: inline-size;
  position: relative;
  width: var(--width);
  aspect-ratio: var(--chart-width) / var(--chart-height);
  margin-bottom: max(0px, var(--least-sea) - var(--width) * var(--chart-sea) / var(--chart-width));
  font-size: clamp(var(--least-text), min(var(--text-percent) * 1cqw, 2cqh), 17px);
}

svg { position: absolute; inset: 0; width: 100%; height: 100%; overflow: visible; will-change: transform }

/* The bubble can be as wide as the map, so the banner has a row of its own. */
.offing {
  position: absolute;
  inset: calc(100% * var(--mouth-y) / var(--chart-height)) 0 auto;
  height: max(var(--least-sea), 100% * var(--chart-sea) / var(--chart-height));
  display: grid;
  grid-template: 1fr auto / 100%;
  place-items: center;
  padding: 0.35em 0.25em 0.25em;
  isolation: isolate;
  pointer-events: none;
}

/* On a phone the map is tall enough for a sheet as wide as the screen, with the least sea below it.
   An em here isn't the sheet's, so the size of the sheet's text is worked out from the screen. */
@media (max-width: 800px) {
  .landscape {
    --land: calc(100vw * var(--mouth-y) / var(--chart-width));
    --text: max(var(--least-text), var(--text-percent) * 1vw);
    height: min(var(--land) + var(--least-sea-ems) * var(--text), 40rem);
  }
}
