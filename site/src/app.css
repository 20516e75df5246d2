.app {
  display: grid;
  grid-template-columns: minmax(0, 1fr);
  gap: 0.75rem;
  max-width: 96rem;
  margin-inline: auto;
  padding: 0.75rem 1.25rem 3rem;
}

.workspace {
  display: grid;
  grid-template-columns: minmax(0, 1fr) 22rem;
  gap: 0.75rem;
  align-items: start;
  margin: 0;
  padding: 0;
}

.board {
  padding: 0.5rem;
  border: 1px solid var(--border);
  border-radius: var(--radius);
  background: var(--card);
}

aside { display: grid; grid-template-columns: minmax(0, 1fr); gap: 0.75rem; }
