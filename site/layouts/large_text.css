/* Only enlarged text makes a window this narrow. Things stack, and the margins give way. */
@media (width < 20em) {
  /* A dialog's margins would leave no room for its buttons. */
  body dialog {
    width: calc(100% - 8px);
    max-width: none;
    padding: 0.5rem;
  }

  body .page {
    padding-inline: 4px;
  }

  body .introduction::before {
    float: none;
    display: block;
  }

  body .weeks {
    overflow-wrap: anywhere;
  }

  body .days {
    flex-wrap: wrap;
    justify-content: center;
  }

  body .night {
    width: 2rem;
  }

  /* The sides give way, which leaves each beat 24 px even at 320 px with text of twice the size. */
  body .bar {
    --side: min(2.1rem, 11.5vw);
    --total: 1.9rem;
  }

  /* However narrow it gets, a beat stays as tall as a total. */
  body .beat {
    width: 100%;
    min-height: 2rem;
  }

  body .tricks {
    grid-template-columns: 1fr 1fr;
  }

  body .tricks[data-ribbon] {
    grid-template-columns: 1fr;
  }

  body .segmented button {
    padding-inline: 0.4rem;
  }

  /* It's taller than the floor beside it, and mustn't push the rows apart. */
  body .bar-button {
    width: 100%;
    height: 1.4rem;
    margin-block: -0.5rem;
  }

  body .bar-button svg {
    width: 0.4rem;
  }

  body .cards {
    grid-template-columns: minmax(0, 1fr);
  }

  /* The dock's words need the whole width. */
  body .dock {
    padding-inline: 0.3rem;
  }

  body .message {
    flex-wrap: wrap;
    gap: 0.3rem;
  }

  body .message > a {
    max-width: 100%;
  }
}

/* By now a beat's number is well above its mark, so the mark can fill more of the width. */
@media (width < 14em) {
  body .beat:not(.printed) .tile::after {
    transform: scale(1.45);
  }
}
