.board {
  display: grid;
}

/* Each piece of a bar names its own place in this grid. */
.bar {
  --side: 3.6rem;
  --total: 3.4rem;
  --ribbon: 1.9rem;

  display: grid;
  grid-template:
    "dancer dancer dancer tricks"
    "number floor  .      tricks"
    "broom  broom  broom  tricks"
    ".      ribbon .      ."
    / var(--side) minmax(0, 1fr) var(--total) 13rem;
}

@media (max-width: 720px) {
  .bar {
    --side: 2.1rem;
    --total: 2.1rem;
    --ribbon: 4.4rem;

    grid-template:
      "dancer dancer dancer"
      "number floor  ."
      "broom  broom  broom"
      ".      ribbon ."
      / var(--side) minmax(0, 1fr) var(--total);
  }
}
