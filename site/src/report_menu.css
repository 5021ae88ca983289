.report-note { padding: 0.25rem 0.6rem; color: var(--muted-foreground) }
.in-menu { display: block; max-width: 15rem }
