.spelling { font-family: var(--font-heading); font-weight: 700; letter-spacing: 0.04em }
.spelling i, .arrow { font-weight: 400; color: var(--muted-foreground) }

mark { padding: 0; border-radius: 0.15em; color: var(--changed); background: var(--changed-wash) }

.said .spelling { font-weight: 400 }
.said mark { color: inherit; background: none; text-decoration: underline 2px var(--changed); text-underline-offset: 0.25em; text-decoration-skip-ink: none }
