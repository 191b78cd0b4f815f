.panel {
  display: flex;
  flex-direction: column;
  gap: 1.1rem;
  padding: 1.1rem 1.4rem 2rem;
  overflow-y: auto;
  border-left: 1px solid var(--border);
}

h2 { margin: 0; font-size: 1.6rem }
.title p { margin: 0.25rem 0 0.5rem; color: var(--muted-foreground) }

.panel :global(h3) {
  margin: 0 0 0.4rem;
  font: 600 0.75rem var(--font-sans);
  letter-spacing: 0.07em;
  text-transform: uppercase;
  color: var(--muted-foreground);
}

/* On a phone the title goes above the map, so that the form is next to the words that it sends. */
@media (max-width: 800px) {
  .panel { display: contents }
  .panel > :global(*) { margin-inline: 1rem }
  .title { order: -1 }
}
