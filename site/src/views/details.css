@media (max-width: 40rem) {
  .panel { padding-inline: 0.5rem; }
  .panel :global([role="tablist"]) { gap: 0.75rem; }
  .panel :global([role="tab"]) { font-size: 0.8125rem; }
}
