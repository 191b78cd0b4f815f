.anchorage { position: relative; justify-self: end; display: grid; place-items: center; min-width: 34cqw; height: 1.35em }

/* The ship is drawn to the chart's scale, where its viewBox is 90 wide, and behind the bubble. */
svg { position: absolute; bottom: 100%; z-index: -1; width: calc(100cqw * 90 / var(--chart-width)); overflow: visible }

path { stroke: var(--outline); stroke-width: 1.3; stroke-linejoin: round }

.ship { animation: rock 3s ease-in-out infinite alternate }
.mast { stroke-width: 2.4 }
.sail { fill: light-dark(#fffaee, #b9c8d6) }
.pennant { fill: #c8553d }
.hull { fill: light-dark(#7d5238, #54392c) }

.bunting { fill: none; stroke: #ffd776; stroke-width: 6; stroke-dasharray: 5 5; opacity: 0; transition: opacity 0.6s }
.dressed .bunting { opacity: 1 }
.dressed { animation-duration: 0.9s }

.banner { display: flex; gap: 0.35em; margin: 0; padding: 0.1em 0.6em; border-radius: 0.3em; background: var(--paper); font: 1em/1.15 var(--font-heading) }
.banner b { font-weight: 700; animation: hoist 0.6s }

@keyframes rock { from { rotate: -2.5deg } to { rotate: 2.5deg } }
@keyframes hoist { from { translate: -3em 0; opacity: 0 } }
