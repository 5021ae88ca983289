.post { display: grid; grid-template-columns: minmax(0, 1fr); gap: 0.35rem }
.post > * { margin: 0 }
.byline { --gap: 0.5rem; font-size: 0.9rem }

.post > .bubble {
  position: relative;
  justify-self: start;
  min-width: 4rem;
  max-width: 100%;
  margin: 0.45rem 0 0;
  padding: 0.75rem 1.1rem;
  border: var(--outline);
  border-radius: 0.6rem 1.1rem 1.1rem;
  background: var(--card);
  font-size: 1.03rem;
  white-space: pre-wrap;
  overflow-wrap: anywhere;
}

/* The tail, which points at the author. */
.bubble::before {
  content: "";
  position: absolute;
  inset: -8px auto auto 10px;
  width: 13px;
  height: 13px;
  border: inherit;
  border-width: 2px 0 0 2px;
  background: inherit;
  rotate: 45deg;
}

.own > .bubble { background: color-mix(in srgb, var(--cover) 9%, var(--card)) }

/* The margin leaves room for the title above an opening post, or for some of what a reply answers. */
.highlighted { scroll-margin-top: 7rem }

.post.highlighted > :is(.bubble, .fold) {
  background: color-mix(in srgb, var(--highlight) 22%, var(--card));
  box-shadow: 0 0 0 4px var(--highlight);
}

.reporters { padding: 0; list-style: none; font-size: 0.9rem; overflow-wrap: anywhere }
.actions { --gap: 0.15rem; color: var(--muted-foreground) }

/* A reply hangs from a line, one step in from its parent. */
.post { --step: clamp(0.7rem, 3vw, 1.75rem); margin-inline-start: calc(var(--step) * var(--indent, 0)) }
.post:not(.indent-0) { padding-inline-start: 0.75rem; border-inline-start: 2px solid var(--border) }
.indent-1 { --indent: 0.5 }
.indent-2 { --indent: 1.5 }
.indent-3 { --indent: 2.5 }
.indent-4 { --indent: 3.5 }

.post > .fold {
  justify-self: start;
  margin-top: 0.45rem;
  padding: 0.6rem 1rem;
  border: 2px dashed var(--muted-foreground);
  border-radius: 1.1rem;
}

.post > :global(form) { max-width: none; margin-top: 0.35rem }
