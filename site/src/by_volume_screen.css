a.row-link { color: var(--primary-text); font-weight: 700 }
