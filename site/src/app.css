.app { display: grid; grid-template-rows: auto minmax(0, 1fr); height: 100dvh }

header {
  display: flex;
  align-items: center;
  gap: 0.5rem;
  padding: 0.55rem 1.25rem;
  border-bottom: 1px solid var(--border);
}

h1 { margin: 0 auto 0 0; font-size: 1.35rem; font-style: italic; white-space: nowrap }

main { display: grid; grid-template-columns: minmax(0, 1fr) clamp(23rem, 34vw, 30rem) }

@media (max-width: 800px) {
  .app { display: block; height: auto }
  header { gap: 0; padding-inline: 1rem 0.5rem }
  h1 { font-size: 1.1rem }
  main { grid-template: min(100vw * 820 / 720, 40rem) auto / minmax(0, 1fr) }
}
