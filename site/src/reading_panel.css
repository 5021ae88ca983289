.short-reading { display: none; justify-content: space-between; padding-block: 0.6rem }
.short-reading p { margin: 0 }
.short-reading a { font-weight: 700 }

/* This is the width at which .with-aside, in style.css, puts the panel below the list. */
@media (width < 56rem) {
  .short-reading { display: flex }
}
