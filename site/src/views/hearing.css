p { margin: 0; }
.headline { display: flex; align-items: center; gap: 0.5rem; }
.headline strong { font-size: 1.5rem; line-height: 1; white-space: nowrap; }
.headline .muted { flex: 1; }

.neighbors { display: grid; }

.neighbors button {
  display: grid;
  grid-template-columns: 6rem 1fr 2.5rem;
  align-items: center;
  gap: 0.5rem;
  padding: 0.15rem 0.5rem;
  border-radius: 6px;
  text-align: start;
}

.neighbors button:hover, .neighbors [aria-pressed="true"] { background: var(--muted); }
.neighbors [aria-pressed="true"] { font-weight: 600; }
.who { overflow: hidden; text-overflow: ellipsis; white-space: nowrap; }
.bar i { display: block; height: 0.5rem; border-radius: 4px; background: var(--primary); }
.share { text-align: end; font-variant-numeric: tabular-nums; }
