.shell > header { border-bottom: var(--outline) }
.signed-out { visibility: hidden }
