.survey {
  display: grid;
  gap: 0.6rem;
  padding: 0.8rem 0.9rem;
  border: 1px solid var(--border);
  border-radius: 0.6rem;
  background: var(--card);
}

.slot {
  display: flex;
  align-items: center;
  justify-content: space-between;
  width: 100%;
  min-height: 2.5rem;
  padding: 0 0.7rem;
  border: 1.5px dashed var(--input);
  border-radius: var(--radius);
  text-align: start;
  cursor: pointer;
}

.slot :global(b) { font: 700 1.1rem var(--font-heading) }
.slot:hover { border-color: var(--primary-text) }
.confirmed .slot { border: 1.5px solid var(--sure); color: var(--foreground); opacity: 1; cursor: default }

.verdict { display: flex; align-items: center; justify-content: space-between; gap: 0.75rem; outline: none }
.verdict > .primary, .rejection { flex: 1 }
p { margin: 0 }

.rejection strong { color: var(--wrong) }
dl { display: flex; flex-wrap: wrap; justify-content: space-between; gap: 0.25rem 0.75rem; margin: 0.4rem 0 0 }
dt { font-size: 0.75rem; font-weight: 400; color: var(--muted-foreground) }
dd { margin: 0; font-size: 1.25rem }
