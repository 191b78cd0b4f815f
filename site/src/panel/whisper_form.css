form { display: grid; gap: 0.5rem; max-width: none; --word-size: 1.25rem }

.place { display: flex; align-items: center; gap: 0.5rem }
.place label, select { font: 700 1.15rem var(--font-heading); white-space: nowrap }
select { width: auto }

form :global(input), button { height: 2.75rem }
.icon { flex: none; width: 2.75rem }
