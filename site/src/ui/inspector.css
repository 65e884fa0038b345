.heading { display: flex; align-items: start; gap: 0.5rem; margin-bottom: 0.4rem; scroll-margin-top: 5rem; }
hgroup { flex: 1; min-width: 0; margin: 0; }
h2 { margin: 0; font-size: 1.35rem; overflow-wrap: anywhere; }
.verdict { margin: 0; color: var(--muted-foreground); font-size: 0.82rem; }

/* It keeps to the top, so that Swap stays under the pointer however long the stand-in's name is. */
.actions { display: grid; gap: 0.5rem; }
.teaching { margin-bottom: 0.2rem; color: var(--muted-foreground); font-size: 0.82rem; }
.teaching p { margin: 0 0 0.15rem; }
.bench { margin: 0; padding: 0.7rem 0 0; }
.note { margin: 0.75rem 0; font-size: 0.88rem; }
.pager { margin-left: auto; color: var(--muted-foreground); font-size: 0.78rem; text-align: right; }
