footer { display: flex; flex-wrap: wrap; gap: 0.4rem; }
.users { font-size: 0.8125rem; }
.service { justify-self: start; }
