/*
 * In one column, the picture sits in the corner of the introduction, which leaves a gap for it. The
 * rest of the side goes after the puzzle.
 */
@media (width <= 65em) {
  body .page {
    --picture: min(13rem, 40vw);

    grid-template-columns: minmax(0, 1fr);
    max-width: 48rem;
  }

  body aside {
    display: contents;
  }

  body main,
  body .picture {
    grid-area: 2 / 1;
  }

  body .picture {
    width: var(--picture);
    margin-left: 0.5rem;
  }

  body .introduction {
    display: flow-root;
  }

  body .introduction::before {
    content: "";
    float: left;
    width: var(--picture);
    margin: 0 0.9rem 0.4rem 0;
    aspect-ratio: 400 / 374;
  }

  body .masthead nav {
    order: 1;
    width: 100%;
  }
}

/* In the narrowest two columns, the dock's buttons keep to one row only if the edits go by icons. */
@media (65em < width <= 71.25em) {
  body .edits span {
    display: none;
  }
}
