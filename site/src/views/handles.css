.handle { cursor: grab; }
circle { fill: var(--primary); stroke: var(--primary-foreground); stroke-width: 3; }

path {
  fill: none;
  stroke: var(--primary-foreground);
  stroke-width: 2.5;
  stroke-linecap: round;
  stroke-linejoin: round;
}
