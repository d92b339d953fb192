.page {
  display: grid;
  grid-template-columns: 21.5rem minmax(0, 1fr);
  align-content: start;
  align-items: start;
  gap: 1rem 2rem;
  max-width: 73rem;
  min-height: 100dvh;
  margin: 0 auto;
  padding: 1rem 1.5rem;
  background: none;
  color: var(--text);
}

.masthead {
  grid-column: 1 / -1;
  display: flex;
  flex-wrap: wrap;
  align-items: center;
  justify-content: space-between;
  gap: 0.6rem 1.5rem;
}

h1 {
  margin: 0;
  color: var(--text);
  font-size: 2rem;
  line-height: 1.1;
}

h1 a {
  color: inherit;
  text-decoration: none;
}

h1 a:hover {
  text-decoration: underline;
}

h1 em {
  color: var(--broom);
}

aside {
  position: sticky;
  top: 1rem;
  display: grid;
  gap: 0.6rem;
}

.listening {
  display: grid;
  gap: 0.6rem;
}

.introduction {
  margin-bottom: 1.1rem;
  padding: 0 0.5rem;
}

.introduction h2 {
  margin: 0 0 0.2rem;
  color: var(--text);
  font-family: var(--font-heading);
  font-size: 1.6rem;
}

.introduction h2 span {
  color: var(--dancer);
}

.introduction p {
  margin: 0;
  color: var(--soft-text);
  font-size: 0.92rem;
}

.introduction .opening {
  margin-bottom: 0.3rem;
  color: var(--text);
  font: italic 1.1rem / 1.35 var(--font-heading);
}
