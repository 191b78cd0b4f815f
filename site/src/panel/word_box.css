.entry { display: flex; gap: 0.4rem }
input { flex: 1; min-width: 0; font: var(--word-size) var(--font-heading); letter-spacing: 0.04em }
input::placeholder { font-style: italic; letter-spacing: 0 }

p { margin: 0; font-size: 0.875rem }
p:not(:empty) { margin-top: 0.5rem }
