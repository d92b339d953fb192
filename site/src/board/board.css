.board {
  position: relative;
  display: grid;
}

/* The frame and its tag take no room, so that nothing moves when a try opens. */
.board.trying {
  border-radius: 4px;
  outline: 2px dashed var(--text);
  outline-offset: 1px;
  box-shadow: 0 0 0 5px var(--night);
}

.tag {
  position: absolute;
  right: 0.5rem;
  bottom: calc(100% + 1px);
  display: flex;
  align-items: center;
  gap: 0.25rem;
  margin: 0;
  padding: 0 0.5rem;
  border: 1px solid var(--night);
  border-bottom: 0;
  border-radius: 6px 6px 0 0;
  background: var(--text);
  color: var(--night);
  font-size: 0.72rem;
  font-weight: 700;
  line-height: 1.2;
}

/* Whether it's a beat or a trick, the guess wears a badge on its frame. */
.board :global(.guess)::after {
  --badge: min(1.2rem, 6vw);

  content: "?";
  position: absolute;
  z-index: 1;
  top: -6px;
  right: 0;
  width: var(--badge);
  border: 2px solid var(--night);
  border-radius: 50%;
  background: var(--text);
  color: var(--night);
  font: normal 800 calc(var(--badge) / 1.5) / calc(var(--badge) - 4px) var(--font-sans);
  text-align: center;
  pointer-events: none;
}

/* Each piece of a bar names its own place in this grid. */
.bar {
  --side: 3.6rem;
  --total: 3.4rem;
  --ribbon: 1.9rem;

  display: grid;
  grid-template:
    "dancer dancer dancer tricks"
    "number floor  .      tricks"
    "broom  broom  broom  tricks"
    ".      ribbon .      ."
    / var(--side) minmax(0, 1fr) var(--total) 13rem;
}
