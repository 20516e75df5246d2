.toolbar { display: flex; flex-wrap: wrap; align-items: center; gap: 0.4rem; padding: 0.25rem 0.5rem; }

/* The space at the end is for the zoom buttons. */
p { margin: 0 7rem 0 0.5rem; font-size: 0.8125rem; }
#spare { font-weight: 400; }

@media print {
  .toolbar { display: none; }
}
