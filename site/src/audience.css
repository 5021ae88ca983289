.audience { display: flex; flex-wrap: wrap; gap: 0.5rem; margin: 0 }
.audience > div { flex: 1 1 8rem; padding: 0.45rem 0.7rem; border-radius: var(--radius); background: var(--muted) }
dt { color: var(--muted-foreground); font-size: 0.8rem }
dd { margin: 0; font-size: 0.9rem; font-weight: 700 }
