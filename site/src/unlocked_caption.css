.caption {
  display: flex;
  flex-wrap: wrap;
  gap: 0.35rem 0.6rem;
  align-items: center;
  padding: 0.7rem 1rem;
  border: var(--outline);
  background: var(--highlight);
  color: #1c1917;
}

p { flex: 1 1 11rem; margin: 0 }
a { color: inherit; font-weight: 700; text-decoration-color: currentColor }
