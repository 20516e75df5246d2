form { max-width: none; }

.fields {
  display: grid;
  grid-template-columns: repeat(auto-fit, minmax(13rem, 1fr));
  gap: 1rem;
  align-items: start;
}

small { display: block; margin-top: 0.25rem; }
small:not(.danger) { color: var(--muted-foreground); }
