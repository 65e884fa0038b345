.docked { contain: size; overflow: auto; padding: 0.85rem 1.25rem 1rem; background: var(--panel); }
.filters { grid-area: filters; width: var(--filters-width); border-right: 1px solid var(--border); }
.details { grid-area: details; width: var(--details-width); border-left: 1px solid var(--border); }

/* Where the page scrolls, the details stay in view beside the gallery and beside the tray. */
.details { position: sticky; top: 0; max-height: 100dvh; }

.drawer { width: min(var(--details-width), 100%); max-width: none; padding: 0.6rem 1rem 1rem; background: var(--panel); }
.back { margin-left: -0.5rem; }
.contents { margin-top: 0.4rem; }
