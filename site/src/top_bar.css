header {
  display: flex;
  align-items: center;
  gap: 0.25rem;
  padding: 0.5rem 1rem 0.5rem 1.25rem;
  border-bottom: 1px solid var(--border);
}

h1 { margin: 0 auto 0 0; font-size: 1.4rem; font-style: italic; white-space: nowrap }

@media (max-width: 800px) {
  header { gap: 0; padding: 0.25rem 0.25rem 0.25rem 1rem }
  h1 { font-size: min(1.15rem, 4.8vw) }
  button { padding-inline: 0.6rem }
}
