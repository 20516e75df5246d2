:global(dialog.sheet-dialog) {
  display: grid;
  grid-template: auto minmax(0, 1fr) auto / minmax(0, 1fr);
  gap: 0.75rem;
  width: min(72rem, 100vw - 1rem);
  max-width: none;
  height: min(46rem, 100dvh - 1rem);
  max-height: none;
}

header, h2, p, label, footer, .body { margin: 0; }
header { display: flex; align-items: center; justify-content: space-between; gap: 0.5rem; }
.body { display: grid; grid-template: minmax(0, 1fr) / minmax(0, 2fr) minmax(0, 3fr); gap: 1.5rem; }
.source, #verdict { display: grid; grid-template-columns: minmax(0, 1fr); align-content: start; overflow-y: auto; }
.source { gap: 0.5rem; padding: 2px; }
#verdict { gap: 1rem; padding-inline-end: 0.5rem; }
#verdict :global(h3) { position: sticky; top: 0; background: var(--background); }
.cells { --code-min-height: min(22rem, 40dvh); --code-max-height: var(--code-min-height); }
.cells :global(*) { tab-size: 10; }
footer { padding-top: 0.75rem; border-top: 1px solid var(--border); }
.stale { opacity: 0.5; transition: opacity 0.2s 0.3s; }

/* A notice would otherwise cover Cancel and Apply. */
:global(.sheet-dialog .toasts) { --toasts-inset: auto 1rem 6rem auto; }

/* On a phone, the preview goes below the text, and the two scroll together. */
@media (max-width: 48rem) {
  :global(dialog.sheet-dialog) { height: calc(100dvh - 1rem); padding: 1rem; }
  .body { display: block; overflow-y: auto; }
  .source, #verdict { overflow-y: visible; }
  #verdict { margin-top: 1rem; padding: 0; }
  .cells { --code-min-height: 8rem; }
}
