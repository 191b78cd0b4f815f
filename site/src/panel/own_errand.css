.own { padding: 0.8rem 0.9rem; border: 1px solid var(--border); border-radius: 0.6rem; background: var(--card) }
label { font: inherit; color: inherit }
p { margin: 0 }

.own-request { display: grid; gap: 0.4rem }
.own-request:not(:empty) { margin-bottom: 0.7rem }
.line { display: flex; flex-wrap: wrap; align-items: center; justify-content: space-between; gap: 0.2rem 0.75rem }
.asked b { font: 700 1.35rem var(--font-heading) }

form { display: flex; flex-direction: row; gap: 0.4rem; max-width: none }
form button { flex: none }
input { flex: 1; min-width: 0; font: 1.05rem var(--font-heading); letter-spacing: 0.04em }
input::placeholder { font-style: italic; letter-spacing: 0 }

.danger { font-size: 0.875rem }
.danger:not(:empty) { margin-top: 0.5rem }
