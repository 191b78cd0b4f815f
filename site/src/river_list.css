.river-list { width: min(48rem, 100vw - 1.5rem); max-width: none; background: var(--paper) }

header, footer { display: flex; align-items: center; justify-content: space-between; gap: 0.5rem 1rem }
header { flex-wrap: nowrap; align-items: start }
h2 { margin: 0; font-size: 1.4rem }

nav { display: grid; grid-template-columns: repeat(auto-fill, minmax(min(9rem, 40%), 1fr)); gap: 0.6rem }

a {
  display: grid;
  grid-template-rows: auto auto 1.3rem;
  place-items: center;
  padding-bottom: 0.5rem;
  overflow: hidden;
  border: 1px solid var(--border);
  border-radius: var(--radius);
  background: var(--card);
  color: inherit;
  text-decoration: none;
}

a:hover, a[aria-current] { border-color: var(--primary-text) }
a[aria-current] { box-shadow: 0 0 0 1.5px var(--primary-text) }
a b { margin-top: 0.4rem; font: 700 1.05rem var(--font-heading) }
a small { color: var(--muted-foreground) }

svg { width: 100%; height: 7rem; background: light-dark(#dfe5b4, #20352c) }
path { fill: none; stroke: var(--water); stroke-width: 28; stroke-linecap: round }
rect { fill: var(--water) }
circle { fill: #c8553d; stroke: var(--paper); stroke-width: 9 }
