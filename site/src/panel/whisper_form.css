form { display: grid; gap: 0.5rem; max-width: none }

.place { display: flex; align-items: center; gap: 0.5rem }
.place label, select { font: 700 1.15rem var(--font-heading); white-space: nowrap }
select { width: auto }

.entry { display: flex; gap: 0.4rem }
.entry > * { height: 2.75rem }
.entry .icon { flex: none; width: 2.75rem }
input { flex: 1; min-width: 0; font: 1.25rem var(--font-heading); letter-spacing: 0.04em }
input::placeholder { font-style: italic; letter-spacing: 0 }

p { margin: 0; font-size: 0.875rem }
p:empty { margin-top: -0.5rem }
