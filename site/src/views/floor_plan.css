/* A browser ignores `touch-action` on the shapes inside, so it has to be on the whole plan. */
svg { display: block; width: 100%; user-select: none; outline: none; touch-action: none; }

.carpet { fill: var(--carpet); }
.grid { fill: none; stroke: var(--ink); stroke-opacity: 0.12; stroke-width: 1.5; }
.walls { stroke: var(--ink); stroke-width: 6; }
.partition { stroke: var(--ink); stroke-linecap: round; }
.screen { stroke: var(--screen); stroke-linecap: round; }

.movable { cursor: move; outline: none; }
.person { cursor: grab; }
.dragging, .dragging * { cursor: grabbing; }

.movable:hover { --desk-edge: var(--primary); }
.grab-strip { stroke: var(--primary); stroke-opacity: 0; stroke-width: 24; }
.movable:hover .grab-strip { stroke-opacity: 0.2; }
.movable[aria-pressed="true"] .grab-strip { stroke-opacity: 0.35; }
.movable[aria-pressed="true"] { --desk-edge: var(--primary); --desk-edge-width: 6; }
.movable:focus-visible { --desk-edge: var(--primary); }
.movable:focus-visible .grab-strip { stroke-opacity: 0.35; }

.first-step { fill: var(--muted-foreground); text-anchor: middle; }
