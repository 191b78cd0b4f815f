.pin { position: absolute; translate: -50% -50%; width: max-content }

button { position: relative; display: grid; justify-items: center; min-height: 0; cursor: pointer; transition: scale 0.12s }
button:hover { scale: 1.06 }

.sign {
  padding: 0.2em 0.7em;
  border: 1.5px solid var(--edge);
  border-radius: 0.3em;
  background: var(--paper);
  font: 700 1em/1.25 var(--font-heading);
}

/* The houses above a sign can be pressed too. */
.sign::before { content: ""; position: absolute; inset: -2.8em 15% 0 }

.sign[aria-pressed="true"] { border-color: var(--chosen); background: var(--chosen); color: var(--paper) }
