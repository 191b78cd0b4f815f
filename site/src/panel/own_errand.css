.own { padding: 0.8rem 0.9rem; border: 1px solid var(--border); border-radius: 0.6rem; background: var(--card) }
label { font: inherit; color: inherit }
p { margin: 0 }

.own-request { display: grid; gap: 0.4rem }
.own-request:not(:empty) { margin-bottom: 0.7rem }
.line { display: flex; flex-wrap: wrap; align-items: center; justify-content: space-between; gap: 0.2rem 0.75rem }
.asked b { font: 700 1.35rem var(--font-heading) }

form { display: block; max-width: none; --word-size: 1.05rem }
form button { flex: none }
