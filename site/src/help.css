.help { width: min(36rem, 100vw - 1.5rem); max-width: none; background: var(--paper) }

header { display: flex; align-items: start; justify-content: space-between; gap: 1rem }
h2 { margin: 0; font-size: 1.4rem }
.help :global(b) { font: 700 1.15em var(--font-heading) }
p, ol { color: var(--foreground) }
.orders p { margin: 0 }
.helps p { margin: 0 }
li + li, .helps p + p { margin-top: 0.5rem }

.orders { display: grid; grid-template-columns: repeat(auto-fit, minmax(14rem, 1fr)); gap: 0.5rem }
.orders p { display: grid; padding: 0.6rem 0.75rem; border: 1px solid var(--border); border-radius: var(--radius); background: var(--card); font-size: 1.25rem }
.orders small { font-size: 0.8rem; color: inherit }
