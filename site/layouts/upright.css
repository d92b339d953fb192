/* On an upright phone, the rows need the whole width, so there's no room beside them. */
@media (width <= 37.5em) {
  body .bar {
    --side: 2.1rem;
    --total: 2.1rem;

    grid-template:
      "dancer dancer dancer"
      "number floor  ."
      "broom  broom  broom"
      ".      ribbon ."
      / var(--side) minmax(0, 1fr) var(--total);
  }

  body .beat {
    aspect-ratio: 1 / 1.12;
  }

  body .beat::before {
    top: 3px;
    left: 5px;
    font-size: 0.5rem;
  }

  body .total b {
    font-size: 1.25rem;
  }

  body .total small {
    font-size: 0.55rem;
  }

  /* The tricks go below the reply, and leave half of the width to any ribbon. */
  body .tricks {
    z-index: 1;
    grid-area: 4 / 1 / 5 / -1;
    grid-template-columns: repeat(4, 1fr);
    align-content: start;
    padding: 0.45rem 0.3rem 0;
  }

  body .tricks[data-ribbon] {
    grid-template-columns: 1fr 1fr;
    gap: 4px;
    width: calc((100% + var(--side) - var(--total)) / 2);
    margin-bottom: var(--ribbon);
    padding: 0.45rem 0.2rem 0.2rem;
  }

  body .tricks[data-ribbon="first"] {
    justify-self: end;
    width: calc((100% - var(--side) + var(--total)) / 2);
  }

  body .trick {
    height: 2.3rem;
    gap: 0.2rem;
    font-size: 0.78rem;
  }

  /* The endings have a row of their own, and Undo stays where it was. */
  body .dock .endings {
    flex-wrap: wrap;
    order: -1;
    width: 100%;
  }

  body .dock .endings button {
    flex: 1;
  }
}

/* On the narrowest phones, this saves the dock a third row of buttons. */
@media (width < 22.5em) {
  body .buttons > button:not(.listen, .encore) {
    padding-inline: 0.25rem;
  }
}
