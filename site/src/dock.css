/* With its gap and its shadow, it takes at most half of the window, and scrolls if it needs more. */
.dock {
  --foot: 0.75rem;

  position: sticky;
  z-index: 2;
  bottom: var(--foot);
  display: grid;
  grid-template-columns: minmax(0, 1fr);
  grid-auto-rows: max-content;
  gap: 0.5rem;
  max-height: calc(50dvh - var(--foot) - 4px);
  overflow-y: auto;
  margin-top: 1.25rem;
  padding: 0.7rem 0.9rem;
  border: 1px solid var(--line);
  border-radius: 14px;
  background: var(--panel);
  box-shadow: 0 1rem 0 0 var(--night), 0 0 16px 4px var(--night);
}

/* There's room for two lines, so that the buttons stay still as the message changes. */
.message {
  display: flex;
  align-items: center;
  justify-content: space-between;
  gap: 0.75rem;
  min-height: 2.8em;
  color: var(--soft-text);
  font-size: 0.95rem;
  line-height: 1.4;
}

.message p {
  margin: 0;
}

.clash {
  color: var(--clash);
}

/* If the two don't fit on one line, the count has a line to itself. */
.count + .clash {
  display: inline-block;
}

.buttons {
  display: flex;
  flex-wrap: wrap;
  gap: 0.4rem;
}

.endings {
  display: flex;
  gap: inherit;
}

.edits {
  display: flex;
  flex-wrap: wrap;
  margin-left: auto;
}

.hint {
  color: var(--hint);
}

.hint-button {
  min-width: 7.2rem;
}

.dock.solved {
  border-color: var(--dancer);
}

.dock.trying {
  outline: 2px dashed var(--text);
  outline-offset: -2px;
}

.count,
.trying .message b {
  color: var(--text);
}

.ending {
  color: var(--text);
  font: italic 1.1rem / 1.25 var(--font-heading);
}

.ending b {
  color: var(--dancer);
  font-style: normal;
}

.message > :not(p) {
  flex: none;
}

.message > a {
  max-width: 60%;
  overflow-wrap: anywhere;
  white-space: normal;
}

/* On paper, it would cover a bar. */
@media print {
  .dock {
    display: none;
  }
}
