.page {
  display: grid;
  grid-template-columns: 21.5rem minmax(0, 1fr);
  align-content: start;
  align-items: start;
  gap: 1rem 2rem;
  max-width: 73rem;
  min-height: 100dvh;
  margin: 0 auto;
  padding: 1rem 1.5rem;
  background: none;
  color: var(--text);
}

.masthead {
  grid-column: 1 / -1;
  display: flex;
  flex-wrap: wrap;
  align-items: center;
  justify-content: space-between;
  gap: 0.6rem 1.5rem;
}

h1 {
  margin: 0;
  color: var(--text);
  font-size: 2rem;
  line-height: 1.1;
}

h1 a {
  color: inherit;
  text-decoration: none;
}

h1 a:hover {
  text-decoration: underline;
}

h1 em {
  color: var(--broom);
}

aside {
  position: sticky;
  top: 1rem;
  display: grid;
  gap: 0.6rem;
}

.listening {
  display: grid;
  gap: 0.6rem;
}

.introduction {
  margin-bottom: 1.1rem;
  padding: 0 0.5rem;
}

.introduction h2 {
  margin: 0 0 0.2rem;
  color: var(--text);
  font-family: var(--font-heading);
  font-size: 1.6rem;
}

.introduction h2 span {
  color: var(--dancer);
}

.introduction p {
  margin: 0;
  color: var(--soft-text);
  font-size: 0.92rem;
}

.introduction .opening {
  margin-bottom: 0.3rem;
  color: var(--text);
  font: italic 1.1rem / 1.35 var(--font-heading);
}

/*
 * In one column, the picture sits in the corner of the introduction, which leaves a gap for it. The
 * rest of the side goes after the puzzle.
 */
@media (width <= 65em) {
  .page {
    --picture: min(13rem, 40vw);

    grid-template-columns: minmax(0, 1fr);
    max-width: 48rem;
  }

  aside {
    display: contents;
  }

  main,
  .picture {
    grid-area: 2 / 1;
  }

  .picture {
    width: var(--picture);
    margin-left: 0.5rem;
  }

  .introduction {
    display: flow-root;
  }

  .introduction::before {
    content: "";
    float: left;
    width: var(--picture);
    margin: 0 0.9rem 0.4rem 0;
    aspect-ratio: 400 / 374;
  }

  .masthead :global(nav) {
    order: 1;
    width: 100%;
  }
}

@media (width <= 45em) {
  .page {
    gap: 0.75rem;
    padding: 0.6rem 0.25rem 1rem;
  }

  .masthead {
    gap: 0.4rem;
  }

  h1 {
    margin-left: 0.5rem;
    font-size: min(1.6rem, 6.6vw);
  }

  .introduction {
    margin-bottom: 0.8rem;
  }

  .introduction h2 {
    font-size: 1.25rem;
    line-height: 1.15;
  }

  .introduction h2 span {
    display: block;
  }

  .introduction .opening {
    font-size: 1rem;
  }

  .introduction .advice {
    clear: left;
    font-size: 0.87rem;
  }
}

@media (width < 20em) {
  .page {
    padding-inline: 4px;
  }

  .introduction::before {
    float: none;
    display: block;
  }
}
