.studio { display: grid; grid-template: auto 1fr / minmax(0, 1fr); min-height: 100dvh; }

.masthead {
  display: flex;
  flex-wrap: wrap;
  align-items: center;
  gap: 0.5rem 0.75rem;
  padding: 0.65rem 1.25rem;
  border-bottom: 1px solid var(--border);
}

hgroup { flex: 1 1 16rem; margin: 0; }
h1 { margin: 0; font-size: 1.3rem; line-height: 1.2; }
.summary { margin: 0; color: var(--muted-foreground); font-size: 0.8rem; }
.limit { display: flex; align-items: center; gap: 0.5rem; font-size: 0.85rem; }

/* The gallery always has room for a tile, whose height gallery.css gives as --tile-room. If the
   header and the tray then don't fit, the page scrolls. The tiles scroll by themselves, so a strip
   of the header or the tray, as tall as a finger needs, is always in view to scroll it by. */
.workspace {
  --scrolling-strip: 2.5rem;
  display: grid;
  grid-template:
    "filters gallery details" minmax(min(var(--tile-room), 100dvh - var(--scrolling-strip)), 1fr)
    "tray    tray    details" max-content / auto minmax(0, 1fr) auto;
}

@media (max-width: 640px) {
  .masthead { gap: 0.35rem 0; padding: 0.5rem 0.5rem 0.4rem 1rem; }
  hgroup { flex-basis: 75%; margin-left: 0.6rem; }
  .limit { margin-right: auto; }
  .masthead > button { padding-inline: 0.4rem; }
}
