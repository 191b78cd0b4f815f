.drifter {
  padding: 0.2em 0.7em;
  border: 2px solid var(--chosen);
  border-radius: 2em;
  background: var(--paper);
  box-shadow: 0 0 0 0.35em rgb(255 255 255 / 0.45);
  font-size: 1.25em;
}

.murmur { display: flex; align-items: center; gap: 0.2em; height: 1.2em }
.murmur i { width: 0.35em; height: 0.35em; border-radius: 50%; background: var(--chosen); animation: bob 0.3s infinite alternate }
.murmur i:nth-child(2) { animation-delay: -0.1s }
.murmur i:nth-child(3) { animation-delay: -0.2s }

.mouth {
  position: relative;
  display: grid;
  justify-items: center;
  margin: 0;
  padding: 0.3em 0.7em;
  border-radius: 0.6em;
  background: var(--paper);
  font-size: 2em;
  line-height: 1.15;
  box-shadow: 0 0.1em 0.4em rgb(0 30 50 / 0.25);
}

.mouth::before {
  content: "";
  position: absolute;
  bottom: calc(100% - 1px);
  border: 0.35em solid transparent;
  border-bottom-color: var(--paper);
}

/* A word that's too long for the map is set smaller. No letter is wider than its size. */
.mouth :global(.spelling) { font-size: min(1em, 100cqw / var(--letters)) }

.mouth small { font: italic 0.5em/1.15 var(--font-heading); color: var(--muted-foreground) }
.mouth .intact { font-style: normal; font-weight: 700; color: var(--sure) }
.speaking { transform-origin: top; animation: speak 0.4s cubic-bezier(0.3, 1.6, 0.6, 1) }

@keyframes bob { from { translate: 0 0.15em } to { translate: 0 -0.15em } }
@keyframes speak { from { scale: 0.3; opacity: 0 } }
