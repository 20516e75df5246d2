svg { display: block; width: 100%; }
text { font-size: 12px; font-weight: 600; fill: var(--foreground); }

.ground { stroke: var(--desk-edge); stroke-width: 2; }
.barrier { stroke: var(--ink); stroke-width: 5; }
.straight { stroke: var(--desk-edge); stroke-dasharray: 3 4; }
.string { fill: none; stroke: light-dark(#cc2f3c, #ff8d96); stroke-width: 2.5; stroke-linejoin: round; }
.figure { fill: var(--muted-foreground); }
.figure path { stroke: var(--muted-foreground); stroke-width: 3; stroke-linecap: round; }

.sum { display: grid; gap: 0.1rem; margin: 0; font-size: 0.8125rem; }
.sum div { display: flex; justify-content: space-between; gap: 1rem; }
.sum dt { margin: 0; color: var(--muted-foreground); font-weight: 400; }
.sum dd { margin: 0; font-variant-numeric: tabular-nums; }
.total { padding-top: 0.15rem; border-top: 1px solid var(--border); }
.sum .total > * { color: var(--foreground); font-weight: 600; }
