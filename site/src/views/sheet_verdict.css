p { margin: 0; overflow-wrap: anywhere; }

.totals { display: grid; grid-template-columns: repeat(auto-fit, minmax(6.25rem, 1fr)); gap: 0.5rem 0.25rem; margin: 0; }
.totals dt { margin: 0; font-size: 0.75rem; font-weight: 400; color: var(--muted-foreground); }
.totals dd { margin: 0; font-size: 1.125rem; font-weight: 700; white-space: nowrap; }

.mistakes, .joined { display: grid; gap: 0.4rem; margin: 0; padding: 0; list-style: none; }
.mistakes li, .joined li { margin: 0; font-size: 0.875rem; overflow-wrap: anywhere; }
[data-topic="joined"] { display: grid; gap: 0.5rem; }
.joined bdi { white-space: pre-wrap; }
