/* On a phone, either way up, the gaps and the words around the board are smaller. */
@media (width <= 45em) {
  body .page {
    gap: 0.75rem;
    padding: 0.6rem 0.25rem 1rem;
  }

  body .masthead {
    gap: 0.4rem;
  }

  body h1 {
    margin-left: 0.5rem;
    font-size: min(1.6rem, 6.6vw);
  }

  body .introduction {
    margin-bottom: 0.8rem;
  }

  body .introduction h2 {
    font-size: 1.25rem;
    line-height: 1.15;
  }

  body .introduction h2 span {
    display: block;
  }

  body .introduction .opening {
    font-size: 1rem;
  }

  body .introduction .advice {
    clear: left;
    font-size: 0.87rem;
  }

  body nav {
    gap: 0;
  }

  body .weeks {
    font-size: 0.8rem;
  }

  body .step {
    width: 1.5rem;
  }

  body .night {
    width: min(2.9rem, 9.6vw);
  }

  body .dock {
    --foot: 0.25rem;

    gap: 0.3rem;
    margin-top: 0.6rem;
    box-shadow: 0 0.5rem 0 0 var(--night), 0 0 8px 2px var(--night);
    padding: 0.5rem 0.6rem;
  }

  body .message {
    font-size: 0.87rem;
  }

  body .ending {
    font-size: 0.95rem;
  }

  body .edits button {
    width: 2.2rem;
    padding: 0;
  }
}

/*
 * A large phone on its side is too wide to be compact. Buttons are larger under a finger, and a
 * second row of them would cover a bar there.
 */
@media (pointer: coarse) and (width > 45em) {
  body .buttons > button:not(.listen, .encore),
  body .edits button {
    padding-inline: 0.45rem;
  }

  body .edits button {
    min-width: 2.75rem;
  }
}
