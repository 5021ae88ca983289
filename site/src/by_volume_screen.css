a.row-link { color: var(--primary-text); font-weight: 700 }
.unit { display: none }

/* On a phone, a row has its name and chapters on one line, and its numbers and their words on the next. */
@media (width < 40rem) {
  .unit { display: inline; white-space: pre }
  .badge { gap: 0; margin: 0 }
  .sections :global(thead), .sections :global(colgroup) { display: none }
  .sections :global(table), .sections :global(tbody) { display: block; min-width: 0 }

  .sections :global(tr) {
    display: flex;
    flex-wrap: wrap;
    gap: 0.1rem 0.75rem;
    align-items: baseline;
    height: auto;
    padding-block: 0.55rem;
    border-bottom: 1px solid var(--border);
  }

  .sections :global(tr > *) { height: auto; padding: 0; border: 0; white-space: normal }

  /* This ends the first line. */
  .sections :global(tr)::before { content: ""; flex-basis: 100%; order: 1 }
  .sections :global(.count) { order: 2; color: var(--muted-foreground) }
}
