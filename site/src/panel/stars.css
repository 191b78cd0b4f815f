.stars { display: flex; flex-wrap: wrap; gap: 0.1rem 1rem; margin: 0; padding: 0; list-style: none }
.stars li { display: flex; align-items: center; gap: 0.3em; margin: 0; font-size: 0.8rem; color: var(--muted-foreground) }

.star-row { display: inline-flex; gap: 0.15em; color: var(--muted-foreground) }
.star-row span { display: flex }
.star-row :global(svg) { width: 1em; height: 1em }

.shining :global(svg) { fill: #f3bd55; stroke: light-dark(#a9761a, #f3bd55) }

.finale {
  display: grid;
  justify-items: center;
  gap: 0.7rem;
  padding: 1.1rem;
  border: 1.5px solid #f3bd55;
  border-radius: 0.6rem;
  background: light-dark(#fff3d1, #332b1a);
  text-align: center;
  animation: appear 0.5s;
}

.phrase { margin: 0; font: italic 700 2rem/1.15 var(--font-heading) }
.finale .star-row { font-size: 2rem }
.finale .star-row span { animation: pop 0.5s 0.2s backwards cubic-bezier(0.3, 1.8, 0.6, 1) }
.finale .star-row span:nth-child(2) { animation-delay: 0.4s }
.finale .star-row span:nth-child(3) { animation-delay: 0.6s }

@keyframes appear { from { opacity: 0; translate: 0 0.5rem } }
@keyframes pop { from { scale: 0 } }
