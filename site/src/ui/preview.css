.controls { display: flex; align-items: center; gap: 0.15rem; margin: 0.6rem 0; }
.play { width: 6rem; margin-right: 0.2rem; }

.steps, .steps li { margin: 0; padding: 0; list-style: none; }

.step { display: flex; align-items: center; gap: 0.7rem; width: 100%; padding: 3px; border-radius: var(--radius); cursor: pointer; }
.step:hover { background: var(--background); }
.step[aria-current] { background: var(--background); box-shadow: inset 0 0 0 1px var(--primary); }

.thumbnail {
  display: grid;
  flex: none;
  place-items: center;
  width: 48px;
  height: 48px;
  border-radius: 4px;
  background: var(--indigo);
}

.thumbnail :global(.drawing) { --square: min(18px, 42px / max(var(--columns), var(--rows))); }

.caption { display: flex; flex: 1; flex-wrap: wrap; align-items: center; gap: 0.1rem 0.25rem; }
.move { flex-basis: 100%; font-size: 0.88rem; }
.outcome { margin-right: 0.15rem; color: var(--muted-foreground); font-size: 0.78rem; }
