.date-bar {
  padding: 0.75rem 1.25rem 0.5rem;
  border-bottom: 1px solid var(--border);
  background: color-mix(in oklab, var(--era) 7%, var(--background));
  transition: background-color 300ms;
}

.date-row, .date-controls { display: flex; align-items: center; gap: 0.4rem }
.date-row { flex-wrap: wrap; column-gap: 0.75rem }
.date-controls { margin-inline-start: auto }
.date-controls input { width: auto; min-width: 0 }

h1 { margin: 0; font-size: 1.6rem; font-variant-numeric: lining-nums tabular-nums }

.era {
  padding: 0.1rem 0.65rem;
  border-radius: 1rem;
  background: var(--era);
  color: var(--background);
  font-size: 0.8rem;
  font-weight: 600;
}

@media (max-width: 40rem) {
  .date-bar { padding-inline: 0.75rem }
  .date-controls { width: 100% }
  .date-controls input { flex: 1 }
  h1 { font-size: 1.25rem }
}
