.banner { margin-bottom: 1.5rem; padding: 0; overflow: hidden }
.banner > div { display: grid; gap: 0.35rem; padding: 1.25rem; border-bottom: var(--outline); color: white }
h1 { margin: 0; font-size: clamp(1.75rem, 5vw, 2.6rem); line-height: 1.05; text-shadow: 2px 2px 0 #1c1917 }
p { max-width: 44rem; font-weight: 500; overflow-wrap: anywhere }

nav { display: flex; overflow-x: auto }

nav a {
  display: flex;
  gap: 0.45rem;
  align-items: center;
  padding: 0.65rem clamp(0.75rem, 3vw, 1.25rem);
  color: inherit;
  font-weight: 700;
  text-decoration: none;
  white-space: nowrap;
  outline-offset: -3px;
}

nav a:hover { background: var(--muted) }
nav a[aria-current] { background: var(--highlight); color: #1c1917 }

/* An editor's four links only fit on a phone without their icons. */
@media (width < 32rem) {
  nav a { padding-inline: 0.65rem }
  nav a > :global(svg) { display: none }
}
