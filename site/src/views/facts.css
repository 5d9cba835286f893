.facts { display: grid; grid-template-columns: 5.6rem 1fr; gap: 0.45rem 0.75rem; margin: 0 }
dt { color: var(--muted-foreground) }
dd { margin: 0 }
