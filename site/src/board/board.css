.board {
  display: grid;
}

/* Each piece of a bar names its own place in this grid. */
.bar {
  --side: 3.6rem;
  --total: 3.4rem;
  --ribbon: 1.9rem;

  display: grid;
  grid-template:
    "dancer dancer dancer tricks"
    "number floor  .      tricks"
    "broom  broom  broom  tricks"
    ".      ribbon .      ."
    / var(--side) minmax(0, 1fr) var(--total) 13rem;
}

/* A phone that's turned sideways has room to show a hint's bar, but not always its ribbon too. */
@media not (max-width: 600px) {
  .bar:not(:last-child) {
    scroll-margin-bottom: calc(-1 * var(--ribbon));
  }
}

@media (max-width: 600px) {
  .bar {
    --side: 2.1rem;
    --total: 2.1rem;
    --ribbon: 4.4rem;

    grid-template:
      "dancer dancer dancer"
      "number floor  ."
      "broom  broom  broom"
      ".      ribbon ."
      / var(--side) minmax(0, 1fr) var(--total);
  }
}
