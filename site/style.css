@import "stet/look";

/* The vermilion of a name seal, on unbleached paper. Each view's own styles are beside its file. */
@palette { color: #bf3b25; gray: warm }

:root {
  --radius: 6px;
  --font-heading: "Iowan Old Style", "Palatino Linotype", Palatino, Georgia, "Hiragino Mincho ProN", serif;
  --background: light-dark(#faf7f0, #181a20);
  --secondary: light-dark(#ede7d9, #2b2f38);
  --muted: light-dark(#eee8da, #272b34);
  --accent: light-dark(#ede7d9, #2b2f38);
  --input: light-dark(#837b6c, #858b99);
  --border: light-dark(#e0d9c8, #333844);
  --card: light-dark(#fffdf8, #23262f);
  --panel: light-dark(#f5f1e7, #1e2129);
  --mat: light-dark(#dfdccf, #2b303c);
  --blush: color-mix(in srgb, var(--primary) 13%, transparent);
  --indigo: #223454;
  --paper: #fffcf4;

  /* If you change a side panel's width, change its row of `Panel` in src/ui/layout.stet too. */
  --filters-width: 18.5rem;
  --details-width: 25rem;
}

* { scrollbar-width: thin; scrollbar-color: var(--border) transparent; }

/* The name of a trick. It's vermilion only where the trick is required. */
.tag {
  padding: 0.05rem 0.35rem;
  border-radius: 3px;
  background: var(--blush);
  color: var(--primary-text);
  font-size: 0.7rem;
  font-weight: 600;
}

.tag.avoidable { background: none; box-shadow: inset 0 0 0 1px var(--border); color: var(--muted-foreground); font-weight: 400; }

/* At the width where src/ui/tray.css moves the tray's buttons to the bottom, a toast has to leave
   them clear. */
@media (max-width: 1000px) {
  .toasts { --toasts-inset: auto 1rem 6.5rem auto; }
}

/* In a high-contrast theme, the look colors a chosen control's words for the theme's highlight. So
   no view's own background or ink may take the place of either. */
@media (forced-colors: active) {
  .plain:is([aria-pressed="true"], [aria-current]:not([aria-current="false"])) {
    background: Highlight !important;

    &, & span { color: HighlightText !important; }
  }
}
