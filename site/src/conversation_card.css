.conversation { display: grid; grid-template-columns: minmax(0, 1fr); gap: 0.55rem }
.conversation > * { margin: 0 }
h3 { font-size: 1.2rem; font-weight: 800 }
p { margin: 0; overflow-wrap: anywhere }
.facts, .latest { color: var(--muted-foreground); font-size: 0.875rem }
.counts { display: flex; gap: 0.5rem; align-items: center; white-space: nowrap }
.replies { display: flex; gap: 0.3rem; align-items: center }

.latest {
  display: flex;
  gap: 0.5rem;
  align-items: center;
  padding-top: 0.6rem;
  border-top: 1px dashed var(--border);
  white-space: nowrap;
}

.latest p { flex: 1; max-width: none; overflow: hidden; text-overflow: ellipsis; white-space: nowrap }
.latest strong { color: var(--foreground) }
