.arrows { pointer-events: none; }
.arrow { fill: none; stroke: var(--arrow); stroke-width: 2.5; stroke-linecap: round; }
.tip { fill: var(--arrow); }
