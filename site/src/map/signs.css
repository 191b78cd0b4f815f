.pin {
  position: absolute;
  left: var(--left);
  translate: clamp(0.25em - var(--left), -50%, 100cqw - 0.25em - var(--left) - 100%) -50%;
  width: max-content;
  pointer-events: none;
}

button { position: relative; display: grid; justify-items: center; gap: 0; min-height: 0; pointer-events: auto; cursor: pointer; transition: scale 0.12s }
button:hover { scale: 1.06 }

.sign {
  padding: 0.2em 0.7em;
  border: 1.5px solid var(--edge);
  border-radius: 0.3em;
  background: var(--paper);
  font: 700 1em/1.25 var(--font-heading);
}

/* The houses above a sign can be pressed too. */
.sign::before { content: ""; position: absolute; inset: -2.8em 15% 0 }

.sign[aria-pressed="true"] { border-color: var(--chosen); background: var(--chosen); color: var(--paper) }

.tag {
  padding: 0.2em 0.55em;
  border: 1.5px dashed var(--edge);
  border-radius: 0.6em;
  background: var(--paper);
  font-size: 1em;
  line-height: 1.15;
  box-shadow: 0 0.1em 0.3em rgb(0 30 50 / 0.2);
}

.tag :global(b) { font-family: var(--font-heading) }
.tag :global(.where) { font-size: 0.8em }
.tag.blank { place-content: center; width: 2em; height: 2em; padding: 0; border-radius: 50%; font-size: 1.15em }
.tag.confirmed { border: 1.5px solid var(--paper); background: light-dark(#2f6b45, #27573c); color: #fff }
.tag.rejected { border-color: var(--wrong); color: var(--wrong) }
.tag.rejected :global(b) { text-decoration: line-through }
