.phrasebook { width: min(58rem, 100vw - 1.5rem); max-width: none; background: var(--paper) }

header, footer { display: flex; align-items: center; justify-content: space-between; gap: 1rem }
header { flex-wrap: nowrap; align-items: start }
h2 { margin: 0; font-size: 1.4rem }
small { color: var(--muted-foreground) }

.reminder { display: flex; flex-wrap: wrap; align-items: baseline; gap: 0.25rem 1.5rem; font-size: 1.15rem }
.reminder p { margin: 0; font-size: 0.9rem }

.choices { display: grid; grid-template-columns: repeat(auto-fill, minmax(15.5rem, 1fr)); gap: 0.5rem }

.option { position: relative; display: grid }
.cross { position: absolute; inset: 50% 0.2rem auto auto; translate: 0 -50%; width: 2.5rem; height: 2.5rem; color: var(--muted-foreground) }

.choice {
  display: grid;
  align-content: start;
  justify-content: start;
  gap: 0.1rem;
  padding: 0.55rem 2.75rem 0.55rem 0.75rem;
  border: 1px solid var(--border);
  border-radius: var(--radius);
  background: var(--card);
  text-align: start;
  cursor: pointer;
}

.choice :global(b) { font: 700 1.1rem var(--font-heading) }
.choice small { font-size: 0.75rem }
.crossed .choice { border-style: dashed; background: none; color: var(--muted-foreground) }
.crossed .name { text-decoration: line-through }
.choice:hover, .choice[aria-pressed="true"] { border-color: var(--primary-text) }
.choice[aria-pressed="true"] { box-shadow: inset 0 0 0 1.5px var(--primary-text) }
