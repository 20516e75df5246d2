.stale > :not(header) { opacity: 0.5; transition: opacity 0.2s 0.3s; }
header select { width: auto; }
footer { display: grid; grid-template-columns: 1fr 1fr; gap: 0.4rem; }
footer [aria-pressed="true"] { box-shadow: inset 0 0 0 2px var(--primary); }

.outcome { display: grid; grid-template-columns: auto auto; justify-content: space-between; margin: 0; }
.outcome dt { margin: 0; font-size: 0.75rem; font-weight: 400; color: var(--muted-foreground); }
.outcome dd { margin: 0; font-size: 1.25rem; font-weight: 700; color: var(--primary-text); }
.outcome dd span { font-weight: 400; color: var(--muted-foreground); }

.sites, .panel :global(.changes ul) { max-height: 11rem; overflow-y: auto; }
.sites { display: grid; gap: 0.3rem; margin: 0; padding: 0; list-style: none; }
.hint { font-size: 0.8125rem; }
li { margin: 0; font-size: 0.8125rem; overflow-wrap: anywhere; }

li b {
  display: inline-block;
  min-width: 1.5rem;
  border-radius: 6px;
  background: var(--screen);
  color: var(--background);
  text-align: center;
}
