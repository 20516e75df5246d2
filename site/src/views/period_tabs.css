.periods {
  display: flex;
  gap: 0.5rem;
  padding: 2px;
  border: 0;
  box-shadow: none;
  overflow-x: auto;
}

.periods :global([role="tab"]) {
  flex: 1 0 12.5rem;
  display: block;
  height: auto;
  margin: 0;
  padding: 0.5rem 0.75rem;
  border: 1px solid var(--border);
  border-radius: var(--radius);
  background: var(--card);
  color: var(--foreground);
  box-shadow: none;
}

.periods :global([role="tab"][aria-selected="true"]) {
  border-color: var(--primary);
  box-shadow: 0 0 0 1px var(--primary);
}

.period { display: grid; grid-template-columns: 1fr auto; gap: 0.25rem 0.75rem; align-items: center; }
.name { grid-column: 1 / -1; display: flex; align-items: center; gap: 0.35rem; }
.name small { margin-inline-start: auto; padding-inline-start: 0.5rem; }
small { color: var(--muted-foreground); font-weight: 400; font-variant-numeric: tabular-nums; }

.pips { display: flex; gap: 1px; min-width: 0; }
.pips i { flex: 0 1 7px; height: 10px; border-radius: 2px; background: var(--rating); }

.shift-icon { display: inline-flex; color: var(--shift); }

@media (max-width: 40rem) {
  .periods { display: grid; grid-template-columns: repeat(2, minmax(0, 1fr)); }
  .periods :global([role="tab"]) { padding-inline: 0.5rem; }
  .period { column-gap: 0.4rem; }
  .name { flex-wrap: wrap; row-gap: 0; }
  .name small { flex-basis: 100%; padding: 0; text-align: start; }
}
