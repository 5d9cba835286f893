header { display: flex; align-items: center; gap: 0.75rem }
hgroup { flex: 1; min-width: 0 }
h2 { margin: 0; font-size: 1.35rem; line-height: 1.2 }
.standing { margin: 0; font-size: 0.82rem }

.emblem { display: grid; flex: none; place-items: center; width: 2.8rem; height: 2.8rem; font-size: 1.05rem }
.plain-emblem { border-radius: var(--radius); background: var(--secondary) }
