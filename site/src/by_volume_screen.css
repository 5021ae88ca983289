a.row-link { color: var(--primary); font-weight: 700 }
