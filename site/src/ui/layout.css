.docked { overflow: auto; padding: 0.85rem 1.25rem 1rem; background: var(--panel); }
.filters { grid-area: filters; width: 18.5rem; border-right: 1px solid var(--border); }
.details { grid-area: details; width: 25rem; border-left: 1px solid var(--border); }

.drawer { width: min(25rem, 100vw); max-width: none; padding: 0.6rem 1rem 1rem; background: var(--panel); }
.back { margin-left: -0.5rem; }
.contents { margin-top: 0.4rem; }
