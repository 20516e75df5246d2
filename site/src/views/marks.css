.marks { pointer-events: none; }

.site :global(line) { stroke: var(--screen); stroke-dasharray: 14 7; }
.site circle { fill: var(--screen); stroke: var(--background); stroke-width: 3; }

.site text {
  fill: var(--background);
  font-size: 20px;
  font-weight: 700;
  text-anchor: middle;
  dominant-baseline: central;
}

/* A suggested desk is drawn again over the real one, in the page's own color. */
.post {
  --desk: var(--primary);
  --desk-edge: var(--primary);
  --foreground: var(--primary-foreground);
  --muted-foreground: var(--primary-foreground);
}

.post :global(.chair) { display: none; }
