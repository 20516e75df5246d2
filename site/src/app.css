.app {
  display: grid;
  grid-template-columns: minmax(0, 1fr);
  gap: 0.75rem;
  max-width: 96rem;
  margin-inline: auto;
  padding: 0.75rem 1.25rem 3rem;
}

.masthead { display: flex; align-items: center; gap: 0.75rem; }
.masthead hgroup { flex: 1; }
.masthead h1 { margin: 0; font-size: 1.25rem; line-height: 1.2; }
.masthead p { margin: 0; font-size: 0.875rem; color: var(--muted-foreground); }

.logo {
  display: grid;
  place-items: center;
  flex: none;
  width: 2.5rem;
  height: 2.5rem;
  border-radius: var(--radius);
  background: var(--primary);
  color: var(--primary-foreground);
  font-size: 1.25rem;
}

.workspace {
  display: grid;
  grid-template-columns: minmax(0, 1fr) 22rem;
  gap: 0.75rem;
  align-items: start;
  margin: 0;
  padding: 0;
}

.board {
  padding: 0.5rem;
  border: 1px solid var(--border);
  border-radius: var(--radius);
  background: var(--card);
}

aside { display: grid; grid-template-columns: minmax(0, 1fr); gap: 0.75rem; }
