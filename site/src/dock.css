/* With its gap and its shadow, it takes at most half of the window, and scrolls if it needs more. */
.dock {
  --foot: 0.75rem;

  position: sticky;
  z-index: 2;
  bottom: var(--foot);
  display: grid;
  grid-template-columns: minmax(0, 1fr);
  grid-auto-rows: max-content;
  gap: 0.5rem;
  max-height: calc(50dvh - var(--foot) - 4px);
  overflow-y: auto;
  margin-top: 1.25rem;
  padding: 0.7rem 0.9rem;
  border: 1px solid var(--line);
  border-radius: 14px;
  background: var(--panel);
  box-shadow: 0 1rem 0 0 var(--night), 0 0 16px 4px var(--night);
}

/* There's room for two lines, so that the buttons stay still as the message changes. */
.message {
  display: flex;
  align-items: center;
  justify-content: space-between;
  gap: 0.75rem;
  min-height: 2.8em;
  color: var(--soft-text);
  font-size: 0.95rem;
  line-height: 1.4;
}

.message p {
  margin: 0;
}

.clash {
  color: var(--clash);
}

/* If the two don't fit on one line, the count has a line to itself. */
.count + .clash {
  display: inline-block;
}

.buttons {
  display: flex;
  flex-wrap: wrap;
  gap: 0.4rem;
}

.endings {
  display: flex;
  gap: inherit;
}

.edits {
  display: flex;
  flex-wrap: wrap;
  margin-left: auto;
}

.hint {
  color: var(--hint);
}

.hint-button {
  min-width: 7.2rem;
}

.dock.solved {
  border-color: var(--dancer);
}

.dock.trying {
  outline: 2px dashed var(--text);
  outline-offset: -2px;
}

.count,
.trying .message b {
  color: var(--text);
}

.ending {
  color: var(--text);
  font: italic 1.1rem / 1.25 var(--font-heading);
}

.ending b {
  color: var(--dancer);
  font-style: normal;
}

.message > :not(p) {
  flex: none;
}

.message > a {
  max-width: 60%;
  overflow-wrap: anywhere;
  white-space: normal;
}

@media (width <= 45em) {
  .dock {
    --foot: 0.25rem;

    gap: 0.3rem;
    margin-top: 0.6rem;
    box-shadow: 0 0.5rem 0 0 var(--night), 0 0 8px 2px var(--night);
    padding: 0.5rem 0.6rem;
  }

  .message {
    font-size: 0.87rem;
  }

  .ending {
    font-size: 0.95rem;
  }

  .edits button {
    width: 2.2rem;
    padding: 0;
  }
}

/* Buttons are larger under a finger, and a second row would cover a bar on a sideways phone. */
@media (pointer: coarse) and (width > 45em) {
  .buttons > button,
  .edits button {
    padding-inline: 0.45rem;
  }

  .edits button {
    min-width: 2.75rem;
  }
}

/* On the narrowest phones, this saves a third row. */
@media (width < 22.5em) {
  .buttons > button {
    padding-inline: 0.25rem;
  }
}

/* Beside the picture, the buttons have room for one row only if the edits go by their icons. */
@media (65em < width <= 71.25em) {
  .edits span {
    display: none;
  }
}

/* On an upright phone, the endings have a row of their own, and Undo stays where it was. */
@media (width <= 37.5em) {
  .endings {
    flex-wrap: wrap;
    order: -1;
    width: 100%;
  }

  .endings button {
    flex: 1;
  }
}

/* With enlarged text on a phone, the words need the whole width. */
@media (width < 20em) {
  .dock {
    padding-inline: 0.3rem;
  }

  .message {
    flex-wrap: wrap;
    gap: 0.3rem;
  }

  .message > a {
    max-width: 100%;
  }
}

/* On paper, it would cover a bar. */
@media print {
  .dock {
    display: none;
  }
}
