.gallery {
  grid-area: gallery;
  contain: size;
  overflow: auto;
  padding: 0 1.25rem 1.5rem;
  scroll-padding: min(7rem, 100% - var(--tile-room)) 0 min(1rem, 100% - var(--tile-room) - 7rem);
}

/* The bar stays in view only if a tile fits under it, and a crowd of filters scrolls inside it. Any
   shortfall is magnified to work as a switch, since a container query slows down a large library. */
.toolbar {
  --bar-height: 3.4rem;
  --spare: calc(100% + 1.5rem - var(--tile-room));
  --shortfall: calc(1000 * max(0px, var(--bar-height) - var(--spare)));
  position: sticky;
  top: calc(-1 * var(--shortfall));
  z-index: 1;
  display: flex;
  flex-wrap: wrap;
  align-items: center;
  gap: 0.5rem;
  max-height: calc(var(--spare) + var(--shortfall));
  overflow-y: auto;
  margin: 0 -0.5rem;
  padding: 0.75rem 0.5rem 0.6rem;
  background: var(--background);
}

.tally { flex: 1; margin: 0; font-size: 1.15rem; white-space: nowrap; }
.toolbar input, .toolbar select { width: 9.5rem; }
.chosen { display: flex; flex-basis: 100%; flex-wrap: wrap; align-items: center; gap: 0.4rem; }
.chosen .link { margin-left: 0.25rem; font-size: 0.85rem; }
.stale { opacity: 0.5; }

/* The notice quotes a name, which may be long and have no spaces. */
.damage { display: block; margin-bottom: 0.75rem; overflow-wrap: anywhere; }
.damage p { margin: 0; }

.tiles {
  --square: 17px;
  display: grid;
  grid-template-columns: repeat(auto-fill, minmax(9.25rem, 1fr));
  gap: 1.1rem 0.9rem;
  margin: 0;
  padding: 0.25rem 0 0;
  list-style: none;
}

.tile { position: relative; margin: 0; min-width: 0; }

.mat {
  display: grid;
  place-items: center;
  height: 136px;
  margin-bottom: 0.45rem;
  border-radius: var(--radius);
  background: var(--mat);
  content-visibility: auto;
}

.mat :global(.drawing) { box-shadow: 0 1px 4px #0004; }

/* A level that has duplicates lies on top of another sheet. */
.stacked :global(.drawing) { box-shadow: 0 1px 3px #0005, 4px 4px 0 #f5ecd9, 4px 5px 4px #0004; }

.unsolved .mat {
  background: repeating-linear-gradient(135deg, var(--mat) 0 6px, transparent 6px 9px);
}

.title { display: flex; align-items: baseline; justify-content: space-between; gap: 0.5rem; }
.name { flex: 0 1 auto; min-width: 0; overflow: hidden; font-weight: 600; text-overflow: ellipsis; white-space: nowrap; }

/* The name is the tile's button, and it's stretched over the whole tile. */
.name { position: static; display: block; width: auto; background: none; }
.name::after { position: absolute; inset: 0; content: ""; cursor: pointer; }
.tile:hover .mat { background: color-mix(in srgb, var(--mat), var(--indigo) 18%); }
.tile.selected .mat { background: var(--indigo); box-shadow: 0 0 0 2px var(--background), 0 0 0 4px var(--primary); }

.difficulty, .facts { display: block; color: var(--muted-foreground); font-size: 0.78rem; }
.unsolved .facts { font-style: italic; }

.tags { display: flex; flex-wrap: wrap; gap: 0.2rem; margin-top: 0.25rem; }

.gather {
  position: absolute;
  top: 3px;
  right: 3px;
  display: grid;
  place-items: center;
  width: 25px;
  height: 25px;
  border-radius: 50%;
  background: var(--background);
  font-size: 0.85rem;
  cursor: pointer;
}

.gather:hover, .gather[aria-pressed="true"] { background: var(--primary); color: var(--primary-foreground); }

/* Just after a side panel docks, the gallery is so narrow that the bar takes two rows. */
@media (820px <= width < 960px), (1120px <= width < 1200px) {
  .toolbar { --bar-height: 5.9rem; }
}

@media (max-width: 640px) {
  .gallery { padding-inline: 1rem; }
  .toolbar { position: static; max-height: none; }
  .tally { flex-basis: 60%; }
  .toolbar input, .toolbar select { flex: 1 1 40%; }
}

/* A high-contrast theme takes away the selected tile's background and ring. */
@media (forced-colors: active) {
  .tile.selected .mat { outline: 3px solid Highlight; outline-offset: 1px; }
}
