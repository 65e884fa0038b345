/* --tile-room is the height of the tallest tile, which a short window has to leave room for. Its
   parts are measured from the rules below and rounded up, so change them when you change a tile.
   layout.tests fails if a tile outgrows its room. */
:global(.workspace) {
  --picture-room: 8.5rem; /* The height of .mat. */
  --caption-room: 4.5rem; /* The lines for the name, the facts and the role, with their margins. */
  --tag-row-room: 1.25rem; /* One .tag, and the gap between two rows of .tags. */
  --tag-rows: 2;
  --tile-room: calc(var(--picture-room) + var(--caption-room) + var(--tag-rows) * var(--tag-row-room));
}

/* The narrowest tile fits two tags to a row, so a fifth can begin a third. */
:global(.workspace):has(.tile .tag:nth-child(5)) { --tag-rows: 3; }

/* When j or k scrolls to a tile, it stops clear of the bar above, even one of two rows, and a little
   short of the bottom. Those margins only get the height that a whole tile leaves over, and the one
   above is served first. */
.gallery {
  --bottom-padding: 1.5rem;
  --clear-above: 7rem;
  --clear-below: 1rem;
  --left-over: calc(100% - var(--tile-room));
  grid-area: gallery;
  contain: size;
  overflow: auto;
  padding: 0 1.25rem var(--bottom-padding);
  scroll-padding-top: min(var(--clear-above), var(--left-over));
  scroll-padding-bottom: min(var(--clear-below), var(--left-over) - var(--clear-above));
}

/* The bar stays in view only if a tile fits under it, and a crowd of filters scrolls inside it. */
.toolbar {
  --bar-rows: 1;
  --row-height: 2rem; /* The height that the look gives a field or a button. */
  --row-gap: 0.5rem;
  --padding-above: 0.75rem;
  --padding-below: 0.6rem;
  --rounding: 0.05rem;
  --bar-height: calc(
    var(--padding-above) + var(--padding-below) + var(--rounding)
      + var(--bar-rows) * var(--row-height) + (var(--bar-rows) - 1) * var(--row-gap)
  );

  /* What a tile leaves for the bar. Here 100% is the gallery's height without its padding. */
  --spare: calc(var(--left-over) + var(--bottom-padding));

  /* This is zero if the bar fits. Otherwise it's so large that the bar scrolls away with the tiles,
     and has no limit on its height. A container query could tell too, but slows a large library. */
  --shortfall: calc(1000 * max(0px, var(--bar-height) - var(--spare)));
  position: sticky;
  top: calc(-1 * var(--shortfall));
  z-index: 1;
  display: flex;
  flex-wrap: wrap;
  align-items: center;
  gap: var(--row-gap) 0.5rem;
  max-height: calc(var(--spare) + var(--shortfall));
  overflow-y: auto;
  margin: 0 -0.5rem;
  padding: var(--padding-above) 0.5rem var(--padding-below);
  background: var(--background);
}

/* `Panel` in layout.stet has the widths at which the gallery is cramped. */
.toolbar.cramped { --bar-rows: 2; }

.tally { flex: 1; margin: 0; font-size: 1.15rem; white-space: nowrap; }
.toolbar input, .toolbar select { width: 9.5rem; }
.chosen { display: flex; flex-basis: 100%; flex-wrap: wrap; align-items: center; gap: 0.4rem; }
.chosen .link { margin-left: 0.25rem; font-size: 0.85rem; }
.stale { opacity: 0.5; }

/* The notice quotes a name, which may be long and have no spaces. */
.damage { display: block; margin-bottom: 0.75rem; overflow-wrap: anywhere; }
.damage p { margin: 0; }

.tiles {
  --square: 17px;
  display: grid;
  grid-template-columns: repeat(auto-fill, minmax(9.25rem, 1fr));
  gap: 1.1rem 0.9rem;
  margin: 0;
  padding: 0.25rem 0 0;
  list-style: none;
}

/* Whatever changes a tile's height changes --tile-room, at the top of this file. */
.tile { position: relative; margin: 0; min-width: 0; }

.mat {
  display: grid;
  place-items: center;
  height: 136px;
  margin-bottom: 0.45rem;
  border-radius: var(--radius);
  background: var(--mat);
  content-visibility: auto;
}

.mat :global(.drawing) { box-shadow: 0 1px 4px #0004; }

/* A level that has duplicates lies on top of another sheet. */
.stacked :global(.drawing) { box-shadow: 0 1px 3px #0005, 4px 4px 0 #f5ecd9, 4px 5px 4px #0004; }

.unsolved .mat {
  background: repeating-linear-gradient(135deg, var(--mat) 0 6px, transparent 6px 9px);
}

.title { display: flex; align-items: baseline; justify-content: space-between; gap: 0.5rem; }
.name { flex: 0 1 auto; min-width: 0; overflow: hidden; font-weight: 600; text-overflow: ellipsis; white-space: nowrap; }

/* The name is the tile's button, and it's stretched over the whole tile. */
.name { position: static; display: block; width: auto; background: none; }
.name::after { position: absolute; inset: 0; content: ""; cursor: pointer; }
.tile:hover .mat { background: color-mix(in srgb, var(--mat), var(--indigo) 18%); }
.tile.selected .mat { background: var(--indigo); box-shadow: 0 0 0 2px var(--background), 0 0 0 4px var(--primary); }

.difficulty, .facts { display: block; color: var(--muted-foreground); font-size: 0.78rem; }
.unsolved .facts { font-style: italic; }

.tags { display: flex; flex-wrap: wrap; gap: 0.2rem; margin-top: 0.25rem; }

.gather {
  position: absolute;
  top: 3px;
  right: 3px;
  display: grid;
  place-items: center;
  width: 25px;
  height: 25px;
  border-radius: 50%;
  background: var(--background);
  font-size: 0.85rem;
  cursor: pointer;
}

.gather:hover, .gather[aria-pressed="true"] { background: var(--primary); color: var(--primary-foreground); }

@media (max-width: 640px) {
  .gallery { padding-inline: 1rem; }
  .toolbar { position: static; max-height: none; }
  .tally { flex-basis: 60%; }
  .toolbar input, .toolbar select { flex: 1 1 40%; }
}

/* A high-contrast theme takes away the selected tile's background and ring. */
@media (forced-colors: active) {
  .tile.selected .mat { outline: 3px solid Highlight; outline-offset: 1px; }
}
