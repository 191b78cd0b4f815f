.app { display: grid; grid-template-rows: auto minmax(0, 1fr); height: 100dvh }

main { display: grid; grid-template: minmax(0, 1fr) / minmax(0, 1fr) clamp(23rem, 34vw, 30rem) }

@media (max-width: 800px) {
  .app { display: block; height: auto }
  main { grid-template: min(100vw * 820 / 720, 40rem) auto / minmax(0, 1fr) }
}
