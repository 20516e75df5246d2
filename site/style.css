@import "stet/look";

@palette { color: #0d6e78; gray: warm }

:root {
  --radius: 10px;
  --page: light-dark(#f6f3ee, #141312);
  --background: light-dark(#ffffff, #1c1b19);
  --card: var(--background);
  --ink: light-dark(#33383f, #cfcac2);
  --carpet: light-dark(#fffdf8, #1b1d22);
  --desk: light-dark(#ffffff, #2b2d33);
  --desk-out: light-dark(#dcd8d1, #101114);
  --desk-edge: light-dark(#b3a99b, #62646c);
  --arrow: light-dark(#6b1730, #ffd9de);
  --screen: light-dark(#0b87c2, #54c1f5);
}

html, body { background: var(--page); }

.rated-quiet { --rating: #23805c; --on-rating: white; }
.rated-borderline { --rating: #f4b52e; --on-rating: #3a2a00; }
.rated-overheard { --rating: #cc2f3c; --on-rating: white; }

.shift-day { --shift: light-dark(#c07a00, #f4b52e); }
.shift-mid { --shift: light-dark(#c2497d, #f08ab5); }
.shift-night { --shift: light-dark(#5455c9, #a3a4ff); }

/* A box in the column beside the plan. */
.panel {
  display: grid;
  grid-template-columns: minmax(0, 1fr);
  gap: 0.65rem;
  padding: 0.85rem 1rem 1rem;
  border: 1px solid var(--border);
  border-radius: var(--radius);
  background: var(--card);
}

.panel > header { display: flex; align-items: center; gap: 0.5rem; }
.panel h2 { flex: 1; margin: 0; font-size: 1rem; overflow-wrap: anywhere; }
.panel p { margin: 0; }

label.inline { display: flex; align-items: center; gap: 0.75rem; white-space: nowrap; }
label.inline select { flex: 1; min-width: 0; }

/* A notice may have names of any length, and the toasts only get 80% of the window's height. */
.toast { max-height: 75dvh; overflow-y: auto; overflow-wrap: anywhere; align-items: safe center; }
