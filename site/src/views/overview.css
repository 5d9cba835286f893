.figures { display: grid; grid-template-columns: repeat(3, 1fr); gap: 0.5rem; margin: 0 }
.figures div { display: block; padding: 0.6rem 0.8rem; border-radius: var(--radius); background: var(--secondary) }
dt { color: var(--muted-foreground); font-size: 0.8rem }
dd { margin: 0; font-size: 1.5rem; font-weight: 600; line-height: 1.2 }
