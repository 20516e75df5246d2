header { display: flex; flex-wrap: wrap; align-items: center; gap: 0.25rem 0.75rem; }
hgroup { flex: 1 1 14rem; }
h1 { margin: 0; font-size: 1.25rem; line-height: 1.2; }
p { margin: 0; font-size: 0.875rem; color: var(--muted-foreground); }
.buttons { display: flex; gap: 0.25rem; margin-inline-start: auto; }

.logo {
  display: grid;
  place-items: center;
  width: 2.5rem;
  height: 2.5rem;
  border-radius: var(--radius);
  background: var(--primary);
  color: var(--primary-foreground);
  font-size: 1.25rem;
}

@media print {
  .buttons { display: none; }
}
