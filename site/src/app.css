.studio { display: grid; grid-template: auto minmax(0, 1fr) / minmax(0, 1fr); height: 100dvh; }

.masthead {
  display: flex;
  flex-wrap: wrap;
  align-items: center;
  gap: 0.5rem 0.75rem;
  padding: 0.65rem 1.25rem;
  border-bottom: 1px solid var(--border);
}

hgroup { flex: 1 1 16rem; margin: 0; }
h1 { margin: 0; font-size: 1.3rem; line-height: 1.2; }
.summary { margin: 0; color: var(--muted-foreground); font-size: 0.8rem; }
.limit { display: flex; align-items: center; gap: 0.5rem; font-size: 0.85rem; }

.workspace {
  display: grid;
  grid-template:
    "filters gallery details" minmax(0, 1fr)
    "tray    tray    details" auto / auto minmax(0, 1fr) auto;
}

@media (max-width: 640px) {
  .masthead { gap: 0.35rem 0; padding: 0.5rem 0.5rem 0.4rem 1rem; }
  hgroup { flex-basis: 75%; margin-left: 0.6rem; }
  .limit { margin-right: auto; }
  .masthead > button { padding-inline: 0.4rem; }
}
