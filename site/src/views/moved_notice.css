ul { margin: 0; padding: 0; list-style: none; }
li { margin: 0; padding-block: 0.2rem; border-top: 1px solid var(--border); overflow-wrap: anywhere; }

/* It has a place of its own at the page's end, so whatever it covers can be scrolled clear. */
@media screen {
  #moved {
    position: sticky;
    bottom: 1rem;
    z-index: 5;
    grid-template-rows: auto minmax(0, 1fr);
    width: min(22rem, 100%);
    max-height: 45dvh;
    box-shadow: 0 4px 24px rgb(0 0 0 / 0.25);
  }

  ul { overflow-y: auto; overscroll-behavior: contain; }
}

/* There's no room for toasts beside it. */
@media (max-width: 52rem) {
  :global(.app:has(#moved) .toasts:not(dialog *)) { --toasts-inset: auto 1rem calc(45dvh + 1.5rem) auto; }
}
