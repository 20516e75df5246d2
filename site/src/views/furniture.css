text { text-anchor: middle; dominant-baseline: central; }

.desk-top { fill: var(--desk); stroke: var(--desk-edge); stroke-width: var(--desk-edge-width, 1.5); }
.chair { fill: var(--desk); fill-opacity: 0.5; stroke: var(--desk-edge); stroke-width: 1.5; }
.desk-label { pointer-events: none; }
.desk-number { font-size: 15px; fill: var(--muted-foreground); }

.out-of-service .desk-top { fill: var(--desk-out); stroke-dasharray: 10 6; }
.cross { stroke: var(--ink); stroke-width: 7; stroke-linecap: round; }
.desk-status { font-size: 16px; font-weight: 600; fill: var(--foreground); }

.sitter-name {
  font-size: 20px;
  font-weight: 600;
  fill: var(--foreground);
  stroke: var(--desk);
  stroke-width: 5;
  stroke-linejoin: round;
  paint-order: stroke;
}

.head { fill: var(--rating); transition: fill 0.2s; }
.headset { fill: none; stroke: var(--ink); stroke-width: 6; stroke-linecap: round; }
.level { font-size: 22px; font-weight: 700; fill: var(--on-rating); }
