.app {
  display: grid;
  grid-template-columns: minmax(0, 1fr);
  gap: 0.75rem;
  max-width: 96rem;
  margin-inline: auto;
  padding: 0.75rem 1.25rem 3rem;
}

.workspace {
  display: grid;
  grid-template-columns: minmax(0, 1fr) 22rem;
  gap: 0.75rem;
  align-items: start;
  margin: 0;
  padding: 0;
}

.board {
  position: relative;
  padding: 0.5rem;
  border: 1px solid var(--border);
  border-radius: var(--radius);
  background: var(--card);
}

aside { display: grid; grid-template-columns: minmax(0, 1fr); gap: 0.75rem; }

@media (max-width: 60rem) {
  .app { padding-inline: 0.5rem; }
  .workspace { grid-template-columns: minmax(0, 1fr); }
  aside { grid-template-columns: repeat(auto-fit, minmax(min(19rem, 100%), 1fr)); align-items: start; }
}

/* A printout is the plan and the table below it. */
@media print {
  .workspace { display: block; }
  aside { display: none; }
}
