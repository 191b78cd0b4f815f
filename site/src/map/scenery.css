path, circle, ellipse { stroke-linecap: round; stroke-linejoin: round }

.rock, .oak, .pine, .wall, .roof, .lamp, .wool { stroke: var(--outline); stroke-width: 1.2 }
.rock { fill: light-dark(#c9c2ae, #46505c) }
.rock-shade { fill: light-dark(#aaa48f, #363f4b) }
.snow { fill: light-dark(#fffdf6, #b9c8d6) }
.oak { fill: light-dark(#8fb069, #33553f) }
.pine { fill: light-dark(#5f9070, #28493f) }
.trunk { stroke: light-dark(#6d5238, #17211f); stroke-width: 2.6 }
.hill { fill: light-dark(#d2d9a2, #263b35); stroke: light-dark(#9da870, #38534a); stroke-width: 1.4 }
.tuft { stroke: light-dark(#9da870, #3d594b); stroke-width: 1.4 }
.wool { fill: light-dark(#fffdf6, #9aa8b0) }
.legs { stroke: var(--outline); stroke-width: 1.4 }
.muzzle { fill: var(--outline) }

.wall { fill: light-dark(#fff8e8, #8791a0) }
.roof { fill: light-dark(#c8553d, #86413b) }
.roof.slate { fill: light-dark(#566d80, #3a4a5e) }
.window { fill: light-dark(#566d80, #ffd776) }
.lamp { fill: #ffd776 }
.glow { fill: #ffd776; opacity: 0.25; animation: glow 3s ease-in-out infinite alternate }

.beach { fill: none; stroke: var(--sand); stroke-width: 34 }
.sea { fill: var(--water) }
.surf, .wave { fill: none; stroke: var(--foam); stroke-width: 2; opacity: 0.6 }
.surf { stroke-dasharray: 60 22 14 22 }
.wave { animation: drift 5s ease-in-out infinite alternate }
.cascade { fill: light-dark(#bfe3e8, #5f9db5) }
.spray { stroke: #fff; stroke-width: 2; stroke-dasharray: 6 6; animation: fall 0.6s linear infinite }

@keyframes glow { to { opacity: 0.55 } }
@keyframes drift { to { translate: 14px 0; opacity: 0.2 } }
@keyframes fall { to { stroke-dashoffset: -12 } }
