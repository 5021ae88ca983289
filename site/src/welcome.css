.welcome {
  display: grid;
  grid-template-columns: minmax(0, 3fr) minmax(0, 2fr);
  gap: 3rem;
  align-items: center;
  max-width: 68rem;
  min-height: 100dvh;
  margin-inline: auto;
  padding: 1.5rem;
}

.pitch {
  display: grid;
  gap: 1.75rem;
  padding: clamp(1.25rem, 4vw, 2.5rem);
  border: var(--outline);
  border-radius: var(--radius);
  box-shadow: 6px 6px 0 var(--ink);
}

h1 { color: white; font-size: clamp(2.5rem, 7vw, 4.25rem); line-height: 1; text-shadow: 3px 3px 0 #1c1917 }
h1 span { display: block; font-size: 0.55em; color: var(--highlight) }

.bubble, .caption { border: 2px solid #1c1917; color: #1c1917 }

.bubble {
  position: relative;
  justify-self: start;
  max-width: 21rem;
  padding: 0.9rem 1.4rem;
  border-radius: 1.75rem;
  background: white;
  font-size: 1.1rem;
  font-weight: 700;
}

.bubble::after {
  content: "";
  position: absolute;
  inset: auto auto -10px 2.25rem;
  width: 18px;
  height: 18px;
  border: inherit;
  border-width: 0 2px 2px 0;
  background: inherit;
  rotate: 45deg;
}

.answer { justify-self: end }
.answer::after { inset-inline: auto 2.25rem }
.caption { padding: 0.9rem 1.1rem; background: var(--highlight); font-size: 1rem }

@media (width < 52rem) {
  .welcome { grid-template-columns: minmax(0, 1fr); gap: 2rem; padding: 1rem }
}
