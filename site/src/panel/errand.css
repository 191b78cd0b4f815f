.errand { padding: 0.8rem 0.9rem; border: 1px solid var(--border); border-radius: 0.6rem; background: var(--card) }

.requests { display: flex; gap: 0.4rem }

.request {
  flex: 1;
  display: grid;
  justify-items: center;
  gap: 0;
  padding: 0.35rem 0.25rem;
  border: 1.5px solid var(--border);
  border-radius: var(--radius);
  cursor: pointer;
}

.request b { font-size: 1.35rem; line-height: 1.2 }
.request small { font-size: 0.72rem; color: var(--muted-foreground) }
.request[aria-pressed="true"] { border-color: var(--chosen) }
.delivered b, .delivered small { color: var(--sure) }

b { font: 700 1.05rem var(--font-heading) }
p { margin: 0 }

.message-here { display: grid; gap: 0.4rem; margin-top: 0.7rem }
.line { display: flex; align-items: center; justify-content: space-between; gap: 0.75rem }
.line button { flex: none }

.clue { padding-left: 0.6rem; border-left: 3px solid var(--changed-wash) }
.clue :global(.spelling) { font-size: 1.05rem }
