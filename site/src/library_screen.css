.library {
  display: grid;
  grid-template-columns: repeat(auto-fill, minmax(min(18rem, 100%), 1fr));
  gap: 1.75rem;
  padding: 0;
  list-style: none;
}

.library > li { position: relative; display: grid; grid-template-rows: auto 1fr; margin: 0; padding: 0; overflow: hidden }
.cover { display: grid; align-items: end; min-height: 9rem; padding: 1rem; border-bottom: var(--outline) }
.cover h2 { margin: 0; color: white; font-size: 1.9rem; line-height: 1.05; text-shadow: 2px 2px 0 #1c1917 }
.about { display: grid; align-content: space-between; gap: 1rem; padding: 1rem }
.about p { margin: 0; overflow-wrap: anywhere }
.standing { display: grid; gap: 0.4rem }
.standing .row { min-height: 1.6rem }
progress { width: 100% }
progress::-webkit-progress-value { background: var(--cover) }
progress::-moz-progress-bar { background: var(--cover) }
