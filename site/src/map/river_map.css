.landscape {
  container-type: size;
  display: grid;
  place-items: end center;
  overflow: clip;
  isolation: isolate;
  background: linear-gradient(light-dark(#f1ebcf, #1b2733), light-dark(#e3e6b9, #1f302f) 22%, light-dark(#d6e0a8, #20352c));
}

/* The sheet is as large as fits, and the scenery spills over its edges to fill the rest. */
.sheet {
  position: relative;
  width: min(100cqw, 100cqh * 720 / 820);
  aspect-ratio: 720 / 820;
  font-size: clamp(11px, min(2.3cqw, 2cqh), 17px);
}

svg { position: absolute; inset: 0; width: 100%; height: 100%; overflow: visible; will-change: transform }

@media (max-width: 800px) {
  .landscape { height: min(100vw * 820 / 720, 40rem) }
}
