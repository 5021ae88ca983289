.tally { display: grid }
.chapter-map { display: flex; flex-wrap: wrap; gap: 3px; margin: 0; padding: 0; list-style: none }

li {
  display: grid;
  place-items: center;
  min-width: 1.75rem;
  height: 1.75rem;
  margin: 0;
  border: 1px solid var(--border);
  border-radius: 3px;
  color: var(--muted-foreground);
  font-size: 0.72rem;
  font-weight: 700;
}

.side-story { border-radius: 1rem }
.done { border-color: var(--cover); background: var(--cover); color: white }
.dense { gap: 1px }
.dense li { min-width: 7px; height: 7px; border-radius: 1px }
.dense .side-story { border-radius: 50% }
