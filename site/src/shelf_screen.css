.shelf {
  display: grid;
  grid-template-columns: repeat(auto-fill, minmax(9.5rem, 1fr));
  gap: 0.75rem;
  padding: 0;
  list-style: none;
}

/* Each release is drawn as a book, whose spine takes the comic's color once it's finished. */
.shelf > li {
  display: grid;
  grid-template-rows: 1fr auto;
  min-height: 5.75rem;
  margin: 0;
  border: var(--outline);
  border-radius: 3px var(--radius) var(--radius) 3px;
  background: var(--card);
  box-shadow: inset 7px 0 0 var(--border);
}

.shelf > .ticked {
  background: color-mix(in srgb, var(--cover) 14%, var(--card));
  box-shadow: inset 7px 0 0 var(--cover);
}

label {
  display: grid;
  grid-template-columns: 1fr auto;
  gap: 0.15rem 0.5rem;
  align-content: start;
  padding: 0.65rem 0.65rem 0.4rem 1.1rem;
  cursor: pointer;
}

label > input { grid-area: 1 / 2 }
label > input:checked { border-color: var(--cover); background-color: var(--cover) }
label > strong { grid-area: 1 / 1 }
label > span, label > small { grid-column: 1 / -1; font-size: 0.85rem; font-weight: 400 }
.link { justify-self: start; margin: 0 0 0.5rem 1.1rem; color: var(--muted-foreground); font-size: 0.8rem }

/* This keeps its room while it's empty, so that a link which comes later moves no checkbox. */
.talk { min-height: 2rem }
.talk > a { display: flex; gap: 0.4rem; align-items: center; min-height: 2rem; padding: 0 0.65rem 0.3rem 1.1rem; font-size: 0.85rem; font-weight: 700; text-decoration: none }

.correction p { flex: 1 1 16rem; margin: 0 }
