.frame { position: static; margin-inline: auto; background: none; }

/* After a button's zoom the picture glides, which would leave it behind the fingers. */
.frame.pinching :global(.zoomable-picture) { transition: none; }

/* The zoom buttons go in a corner of the whole board, where they cover no furniture. */
.frame :global(.zoomable-buttons) { inset: 0.6rem 0.75rem auto auto; }

@media (max-width: 40rem) {
  .frame :global(.zoomable-buttons) { position: static; justify-content: center; padding: 0.25rem; }
}

@media print {
  .frame :global(.zoomable-buttons) { display: none; }
}
