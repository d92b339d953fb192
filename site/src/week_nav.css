nav {
  display: flex;
  flex-wrap: wrap;
  align-items: center;
  justify-content: center;
  gap: 0 0.75rem;
  color: var(--soft-text);
}

a {
  color: inherit;
  text-decoration: none;
}

a:hover {
  color: var(--text);
}

.weeks,
.days {
  display: flex;
  align-items: center;
}

.weeks {
  font-size: 0.9rem;
}

.step {
  display: grid;
  place-items: center;
  width: 2rem;
  height: 2.2rem;
}

.night {
  display: grid;
  justify-items: center;
  gap: 0.15rem;
  width: 2.9rem;
  padding: 0.35rem 0 0.2rem;
  border-radius: 8px;
  color: var(--soft-text);
  font-size: 0.72rem;
}

.night[aria-current] {
  background: var(--panel);
  box-shadow: inset 0 0 0 1px var(--line);
  color: var(--text);
  font-weight: 700;
}

/* Two thin gradients make the bars between the four panes. */
.window {
  width: 1.3rem;
  height: 1.6rem;
  border-radius: 0.65rem 0.65rem 2px 2px;
  background:
    linear-gradient(var(--night) 0 0) center / 2px 100% no-repeat,
    linear-gradient(var(--night) 0 0) center / 100% 2px no-repeat,
    var(--pane, var(--line));
}

.lit .window {
  --pane: var(--dancer);
  box-shadow: 0 0 12px color-mix(in srgb, var(--dancer) 60%, transparent);
}
