.roster { display: grid; grid-template-columns: 21rem minmax(0, 1fr); gap: 1.5rem; align-items: start; }
.forms { display: grid; gap: 0.75rem; }
.pair { display: grid; grid-template-columns: minmax(0, 1fr) 6.5rem; gap: 0.5rem; }

@media (max-width: 60rem) {
  .roster { grid-template-columns: minmax(0, 1fr); }
}
