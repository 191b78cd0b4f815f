@import "stet/look";

@palette { color: #1d6b7a; gray: warm }

/* The map shows daytime in light mode, and night in dark mode. */
:root {
  --font-heading: "Iowan Old Style", "Palatino Linotype", Palatino, Georgia, "Liberation Serif", serif;
  --paper: light-dark(#fffaee, #1b2025);
  --outline: light-dark(#4a4538, #0d1317);
  --edge: light-dark(#4a4538, #7f8d99);
  --chosen: light-dark(#a8412b, #f3bd55);
  --sure: light-dark(#2f6b45, #7fd0a0);
  --wrong: light-dark(#b3261e, #ff9a8f);
  --changed: light-dark(#a8412b, #ffcf7a);
  --changed-wash: light-dark(#ffe3b0, #55401c);
  --sand: light-dark(#f3e3b3, #3c4540);
  --water: light-dark(#5fadbd, #24587a);
  --foam: light-dark(#f2fbf9, #9cc7de);
}

body { background: var(--paper) }
h2 { font-family: var(--font-heading) }

@media (prefers-reduced-motion: reduce) {
  *, ::before, ::after { animation: none !important }
}
