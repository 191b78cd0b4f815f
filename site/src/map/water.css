path { stroke-linecap: round; stroke-linejoin: round }

.bank { fill: var(--sand); stroke: var(--sand); stroke-width: 14 }
.lit { stroke: light-dark(#f3bd55, #a9823a); stroke-width: 9 }
.stream { fill: var(--water); stroke: var(--water); stroke-width: 1 }

.current {
  fill: none;
  stroke: var(--foam);
  stroke-width: 2;
  stroke-dasharray: 12 34;
  opacity: 0.7;
  animation: flow 2.4s linear infinite;
}

@keyframes flow { to { stroke-dashoffset: -46 } }
