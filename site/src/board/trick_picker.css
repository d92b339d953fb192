.tricks {
  grid-area: tricks;
  display: grid;
  grid-template-columns: 1fr 1fr;
  align-content: center;
  gap: 6px;
  padding-left: 0.4rem;
}

.trick {
  position: relative;
  display: flex;
  align-items: center;
  justify-content: center;
  gap: 0.35rem;
  min-width: 0;
  height: 2.6rem;
  padding: 0 2px;
  border: 1px solid var(--line);
  border-radius: 8px;
  background: var(--panel);
  color: var(--text);
  font-size: 0.85rem;
  white-space: nowrap;
  -webkit-touch-callout: none;
  user-select: none;
}

@media (hover: hover) {
  .trick:hover {
    border-color: var(--broom);
  }
}

.trick[data-mark="yes"] {
  border-color: var(--broom);
  background: var(--broom);
  color: var(--night);
  font-weight: 700;
}

.trick[data-mark="no"] {
  background: var(--night);
  color: #8486ab;
  text-decoration: line-through;
}

.trick.clashing {
  border-color: var(--clash);
}

.trick.clashing[data-mark="yes"] {
  background: var(--clash);
}

.trick.hinted {
  outline: 3px solid var(--hint);
}

.trick.supposed[data-mark="yes"] {
  border: 2px dashed var(--broom);
  background: var(--panel);
  color: var(--broom);
}

.trick.supposed[data-mark="no"] {
  border: 2px dashed var(--soft-text);
  color: var(--soft-text);
  text-decoration-style: dotted;
}

/* The shading goes round the edge, which leaves the name easy to read. */
.trick.pencil {
  border: 1px solid;
  background: repeating-linear-gradient(var(--strokes)) var(--panel);
  font-style: italic;
  font-weight: 400;
  isolation: isolate;
}

.trick.pencil::before {
  content: "";
  position: absolute;
  z-index: -1;
  inset: 5px 2px;
  border-radius: 4px;
  background: var(--night);
}

.trick.pencil[data-mark="yes"] {
  color: var(--broom);
}

.trick.pencil.clashing {
  background: repeating-linear-gradient(var(--strokes)) var(--panel);
  color: var(--clash);
}

.trick.guess {
  border: 2px solid var(--text);
}

/* Where a button is tight, its icon shrinks to leave room for the name. */
.icon {
  flex: 0 1 auto;
  width: 1.25rem;
  min-width: 0;
  fill: none;
  stroke: currentColor;
  stroke-width: 1.8;
  stroke-linecap: round;
}
