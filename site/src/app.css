/* The map's signs are spaced for a sheet that's 320px wide, which needs 400px below the top bar. So
   a shorter screen scrolls. */
.app { display: grid; grid-template-rows: auto minmax(0, 1fr); height: 100dvh; min-height: calc(400px + 3.1rem) }

main { display: grid; grid-template: minmax(0, 1fr) / minmax(0, 1fr) clamp(23rem, 34vw, 30rem) }

@media (max-width: 800px) {
  .app { display: block; height: auto }
  main { display: flex; flex-direction: column; gap: 1rem; padding-block: 0.75rem 2rem }
}
