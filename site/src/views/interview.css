.interview { display: flex; flex-wrap: wrap; align-items: start; gap: 1.5rem 2rem }
.talk { display: grid; flex: 1 1 22rem; grid-template-columns: minmax(0, 1fr); gap: 1rem }

h2 {
  display: flex;
  align-items: center;
  gap: 0.5rem;
  outline: 0;
  color: var(--primary-text);
  font: 600 0.95rem var(--font-sans);
}

h2[data-verdict="confirmed"], h2[data-verdict="agreed"] {
  color: var(--success);
  font: 600 1.45rem var(--serif);
}

.answers { margin: 0; padding: 0; border-top: 1px solid var(--rule); list-style: none }

.answers li {
  display: grid;
  grid-template-columns: minmax(0, 1fr) auto minmax(4.2rem, auto) auto;
  align-items: center;
  gap: 0.6rem;
  margin: 0;
  padding-block: 0.15rem;
  border-bottom: 1px solid var(--rule);
}

.answers .line { color: var(--muted-foreground) }
.answers b { font-weight: 600 }
