.cards {
  display: grid;
  grid-template-columns: repeat(2, minmax(0, 1fr));
  gap: 0.5rem;
}

.trick-card {
  display: grid;
  grid-template-columns: minmax(0, 1fr);
  align-content: start;
  gap: 0.3rem;
  height: auto;
  padding: 0.5rem 0.6rem;
  border: 1px solid transparent;
  border-radius: 10px;
  background: var(--panel);
  color: var(--text);
  text-align: left;
  white-space: normal;
}

.trick-card:hover,
.trick-card[aria-pressed="true"] {
  border-color: var(--broom);
}

.name {
  display: flex;
  align-items: center;
  gap: 0.35rem;
  color: var(--soft-text);
  font-size: 0.9rem;
}

.name b {
  flex: 1;
  color: var(--text);
}

.rule {
  color: var(--soft-text);
  font-size: 0.75rem;
  line-height: 1.3;
}

.diagram {
  width: 100%;
  height: auto;
}

.diagram path {
  stroke: var(--line);
}

.diagram path.taut {
  stroke: var(--broom);
  stroke-width: 1.4;
}

.diagram rect {
  fill: var(--line);
}

.diagram .dancer.hit {
  fill: var(--dancer);
}

.diagram .broom.hit {
  fill: var(--broom);
}

.diagram .playing {
  stroke: var(--text);
  stroke-width: 3;
}
