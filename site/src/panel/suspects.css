p { margin: 0 0 0.4rem; font-size: 0.875rem }
h4 { margin: 0.6rem 0 0.3rem; font: 700 1rem var(--font-heading) }

ul { display: flex; flex-wrap: wrap; gap: 0.3rem; margin: 0; padding: 0; list-style: none }
li { display: flex; align-items: center; margin: 0 }
.chip :global(b) { font: 700 0.9rem var(--font-heading) }

.chip { min-height: 1.75rem; padding: 0.1rem 0.55rem; border: 1px solid var(--border); border-radius: 1rem; font-size: 0.75rem }
button.chip { background: var(--card); cursor: pointer }
button.chip:hover { border-color: var(--primary-text) }
button.chip[aria-pressed="true"] { border-style: dashed; background: none; color: var(--muted-foreground) }
[aria-pressed="true"] span { text-decoration: line-through }

@media (pointer: coarse) {
  button.chip { min-height: 2.25rem }
}
