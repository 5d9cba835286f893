.history { margin: 0 0 0 0.3rem; padding: 0; border-left: 2px solid var(--border); outline: none; list-style: none }
.event, .marker { position: relative; margin: 0; padding: 0.3rem 0 0.5rem 1rem }

.event::before {
  content: "";
  position: absolute;
  top: 0.8rem;
  left: -6px;
  box-sizing: border-box;
  width: 10px;
  height: 10px;
  border: 2px solid var(--muted-foreground);
  border-radius: 50%;
  background: var(--muted-foreground);
}

.later::before { background: var(--card) }
.later .what { color: var(--muted-foreground) }
.when { display: flex; align-items: center; gap: 0.5rem; min-height: 1.6rem; font-size: 0.82rem }
.amend { margin-inline-start: auto }
.what { margin: 0; font-weight: 600 }
.detail { display: block; color: var(--muted-foreground) }

.marker { display: flex; align-items: center; gap: 0.5rem; color: var(--era); font-size: 0.78rem; font-weight: 600 }
.marker::before, .marker::after { content: ""; border-top: 2px solid }
.marker::before { width: 1rem; margin-left: -1.5rem }
.marker::after { flex: 1 }
