.label-hints { display: grid; justify-items: start; gap: 0.5rem }

.hint { display: grid; justify-self: stretch; gap: 0.4rem; padding-left: 0.6rem; border-left: 3px solid var(--changed-wash) }
.hint:empty { margin-top: -0.5rem; border: none }
.hint :global(.spelling) { font-size: 1.05rem; overflow-wrap: anywhere }
p { margin: 0 }
strong { white-space: nowrap }

ul { display: grid; gap: 0.15rem; margin: 0; padding: 0; list-style: none }
li { display: flex; flex-wrap: wrap; align-items: baseline; gap: 0 0.4rem; margin: 0 }
li, .named { font-size: 0.8rem }
li :global(b) { font: 700 0.95rem var(--font-heading) }
