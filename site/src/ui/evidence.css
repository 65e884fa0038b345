section { margin-top: 1rem; padding-top: 0.8rem; border-top: 1px solid var(--border); font-size: 0.82rem; }
h3 { margin: 0 0 0.5rem; font-size: 0.88rem; }
ul { display: grid; gap: 0.5rem; margin: 0; padding: 0; list-style: none; }
li { display: flex; align-items: center; gap: 0.1rem 0.5rem; margin: 0; }

.tricks li { flex-wrap: wrap; }
.tricks .link { margin-left: auto; font-size: inherit; }
.meaning { flex-basis: 100%; margin: 0; color: var(--muted-foreground); font-size: 0.78rem; }

.openings { display: flex; flex-wrap: wrap; gap: 0.3rem; }
.openings button { text-transform: capitalize; }

.twins { overflow-wrap: anywhere; }
.twin { --square: 10px; display: grid; flex: none; place-items: center; width: 64px; }
.twin :global(.drawing) { box-shadow: 0 1px 3px #0005; }
