ol { margin: 0 0 0 0.3rem; padding: 0; border-left: 4px solid var(--water); list-style: none }

li {
  position: relative;
  display: flex;
  flex-wrap: wrap;
  align-items: baseline;
  justify-content: end;
  gap: 0 0.75rem;
  margin: 0;
  padding: 0.15rem 0 0.15rem 0.9rem;
}

/* A word that would squeeze its label any further gets a line of its own. */
li > :first-child { flex: 1 1 6rem }

li::before {
  content: "";
  position: absolute;
  top: calc(50% - 6px);
  left: -8px;
  width: 12px;
  height: 12px;
  border: 3px solid var(--water);
  border-radius: 50%;
  background: var(--paper);
}

li :global(b) { font: 700 1rem var(--font-heading) }
li :global(.spelling) { font-size: 1.15rem; overflow-wrap: anywhere }
