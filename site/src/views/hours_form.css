.hours { display: grid; grid-template-columns: auto 1fr auto auto auto; align-items: center; gap: 0.5rem; }
