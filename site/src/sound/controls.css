.listen {
  min-width: 6.2rem;
}

.bar-button {
  grid-area: number;
  display: flex;
  align-items: center;
  justify-content: center;
  place-self: center;
  gap: 0.1rem;
  width: 85%;
  height: 1.9rem;
  padding: 0;
  border: 1px solid var(--line);
  border-radius: 1rem;
  background: var(--panel);
  color: var(--text);
  font-size: 0.9rem;
  font-weight: 700;
}

.bar-button:hover {
  border-color: var(--text);
}

.bar-button :global(svg) {
  width: 0.65rem;
  fill: currentColor;
}

.options {
  display: flex;
  flex-wrap: wrap;
  align-items: center;
  justify-content: center;
  gap: 0.25rem;
}
