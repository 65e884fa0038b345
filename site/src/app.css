.studio { display: grid; grid-template: auto 1fr / minmax(0, 1fr); min-height: 100dvh; }

.masthead {
  display: flex;
  flex-wrap: wrap;
  align-items: center;
  gap: 0.5rem 0.75rem;
  padding: 0.65rem 1.25rem;
  border-bottom: 1px solid var(--border);
}

hgroup { flex: 1 1 16rem; margin: 0; }
h1 { margin: 0; font-size: 1.3rem; line-height: 1.2; }
.summary { margin: 0; color: var(--muted-foreground); font-size: 0.8rem; }
.limit { display: flex; align-items: center; gap: 0.5rem; font-size: 0.85rem; }

/* The gallery always has room for a tile. If the header and the tray then don't fit, the page
   scrolls, and one of them is always in view to scroll it by. */
.workspace {
  --tile-room: 15.5rem;
  display: grid;
  grid-template:
    "filters gallery details" minmax(min(var(--tile-room), 100dvh - 2.5rem), 1fr)
    "tray    tray    details" max-content / auto minmax(0, 1fr) auto;
}

/* A fifth trick can begin a third row of tags. */
.workspace:has(:global(.tile .tag:nth-child(5))) { --tile-room: 16.75rem; }

@media (max-width: 640px) {
  .masthead { gap: 0.35rem 0; padding: 0.5rem 0.5rem 0.4rem 1rem; }
  hgroup { flex-basis: 75%; margin-left: 0.6rem; }
  .limit { margin-right: auto; }
  .masthead > button { padding-inline: 0.4rem; }
}
