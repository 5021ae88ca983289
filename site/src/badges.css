.needs { max-width: 100%; height: auto; white-space: normal }
.unlocked { background: var(--highlight); color: #1c1917 }
