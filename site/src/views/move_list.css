h3 { margin: 0; padding-bottom: 0.25rem; font-size: 0.875rem; }

ul {
  display: grid;
  grid-template-columns: repeat(auto-fill, minmax(min(16rem, 100%), 1fr));
  column-gap: 1.5rem;
  margin: 0;
  padding: 0;
  list-style: none;
}

li {
  display: flex;
  flex-wrap: wrap;
  column-gap: 0.75rem;
  margin: 0;
  padding-block: 0.15rem;
  border-top: 1px solid var(--border);
  font-size: 0.8125rem;
}

b { font-weight: 500; overflow-wrap: anywhere; }
span { margin-inline-start: auto; color: var(--muted-foreground); font-variant-numeric: tabular-nums; }
