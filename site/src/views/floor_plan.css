svg { display: block; width: 100%; user-select: none; }

.carpet { fill: var(--carpet); }
.grid { fill: none; stroke: var(--ink); stroke-opacity: 0.12; stroke-width: 1.5; }
.walls { stroke: var(--ink); stroke-width: 6; }
.partition { stroke: var(--ink); stroke-linecap: round; }
.screen { stroke: var(--screen); stroke-linecap: round; }
