p { padding-bottom: 0.5rem; }

.rating {
  padding: 0.1rem 0.55rem;
  border-radius: 1rem;
  background: var(--rating);
  color: var(--on-rating);
  font-size: 0.75rem;
  font-weight: 600;
  print-color-adjust: exact;
}
