section > p { margin: 0; font-size: 0.875rem }

ol { margin: 0; padding: 0; list-style: none }

li {
  display: flex;
  flex-wrap: wrap;
  align-items: center;
  justify-content: space-between;
  gap: 0 0.75rem;
  margin: 0;
  padding: 0.35rem 0;
  border-bottom: 1px dashed var(--border);
}

.words { font-size: 1.2rem; overflow-wrap: anywhere }

.remark { display: flex; align-items: baseline; gap: 0.3em; font-size: 0.8rem }
.remark :global(svg) { align-self: center }
.remark :global(.spelling) { font-size: 1rem }
.fits { color: var(--sure) }
.clashes { color: var(--wrong) }
