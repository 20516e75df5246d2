.legend {
  display: flex;
  flex-wrap: wrap;
  justify-content: center;
  gap: 0.25rem 1rem;
  padding: 0.25rem 0.5rem;
  font-size: 0.75rem;
  color: var(--muted-foreground);
  print-color-adjust: exact;
}

.legend > span { display: inline-flex; align-items: center; gap: 0.35rem; }
.dot { width: 0.7rem; height: 0.7rem; border-radius: 50%; background: var(--rating); }
.line { width: 1rem; height: 4px; border-radius: 2px; }
.partition { background: var(--ink); }
.screen { background: var(--screen); }
.arrow { color: var(--arrow); }
.cross { color: var(--ink); }
