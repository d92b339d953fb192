.help {
  width: min(36rem, 100vw - 1.5rem);
  max-width: none;
  border: 1px solid var(--line);
  background: var(--night);
  color: var(--text);
}

h2 {
  margin: 0 0 0.4rem;
  font-family: var(--font-heading);
  font-size: 1.6rem;
  outline: none;
}

h3 {
  margin: 1rem 0 0.4rem;
  font-family: var(--font-heading);
  font-size: 1.1rem;
}

p,
ul {
  margin: 0;
  color: var(--text);
}

.dancer {
  color: var(--dancer);
}

.broom {
  color: var(--broom);
}

.spark {
  color: var(--spark);
}

.ribbon {
  color: var(--borrowed);
}
