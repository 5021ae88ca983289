@import "stet/look";

/* This sheet has what several screens share. A screen's own styles are beside its code. */

/* The build works out the page's colors from this one. */
@palette { color: #c9302c; gray: warm }

:root {
  --radius: 6px;
  --font-size: 15px;
  --ink: light-dark(#1c1917, #57534e);
  --outline: 2px solid var(--ink);
  --background: light-dark(#fdfaf2, #171412);
  --highlight: #ffdf5e;
  --cover: #c9302c;
}

h1, .brand, .cover h2 { font-weight: 900; font-style: italic; letter-spacing: -0.02em }
h1, h2, h3 { overflow-wrap: anywhere }

/* A comic's panel, and the printed dots of its cover. */
.panel {
  padding: 1rem 1.25rem;
  border: var(--outline);
  border-radius: var(--radius);
  background: var(--card);
  box-shadow: 3px 3px 0 var(--ink);
}

/* A link that covers the panel which it's in. */
.whole-panel { color: inherit; text-decoration: none }
.whole-panel::after { content: ""; position: absolute; inset: 0 }
.panel:has(.whole-panel) { position: relative; transition: translate 0.1s, box-shadow 0.1s }
.panel:has(.whole-panel:hover) { translate: -1px -1px; box-shadow: 5px 5px 0 var(--ink) }

.halftone {
  background:
    linear-gradient(100deg, var(--cover) 25%, transparent),
    radial-gradient(rgb(0 0 0 / 0.3) 24%, transparent 28%) 0 0 / 10px 10px,
    radial-gradient(rgb(0 0 0 / 0.3) 24%, transparent 28%) 5px 5px / 10px 10px,
    var(--cover);
}

.color-red { --cover: #c9302c }
.color-orange { --cover: #b8500a }
.color-green { --cover: #2f7a36 }
.color-teal { --cover: #0b7580 }
.color-blue { --cover: #2657c4 }
.color-violet { --cover: #7339b8 }

.back { display: flex; gap: 0.35rem; align-items: center; width: fit-content; font-size: 0.9rem; text-decoration: none }
.subject { margin: 0; font-size: 1.7rem; font-weight: 900; line-height: 1.15 }
[role=tablist] { flex-wrap: wrap; row-gap: 0 }

.with-aside { display: grid; grid-template-columns: minmax(0, 1fr) 19rem; gap: 2rem; align-items: start }
.with-aside > aside h2 { margin: 0 }

@media (width < 56rem) {
  .with-aside { grid-template-columns: minmax(0, 1fr); gap: 1.5rem }
}

.short-form { max-width: 28rem }
