ul { display: flex; flex-wrap: wrap; gap: 0.3rem; margin: 0; padding: 0; list-style: none }

li { margin: 0; padding: 0.1rem 0.55rem; border: 1px solid var(--border); border-radius: 1rem; font-size: 0.75rem }
b { font: 700 0.9rem var(--font-heading) }
