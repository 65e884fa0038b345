.facets { display: grid; gap: 1.1rem; }

h2 { margin: 0; font-size: 1rem; }
.hint { margin: 0; color: var(--muted-foreground); font: 0.75rem/1.4 var(--font-sans); }

.hint.danger { color: var(--destructive); }

.known { display: grid; grid-template-columns: 1fr 1fr; gap: 0 4px; margin-top: 0.3rem; }
.known label { margin: 0; padding: 0.25rem 0; font-size: 0.85rem; font-weight: 400; }

.matrix {
  display: grid;
  grid-template-columns: 1.3fr 1fr 1fr 1fr;
  align-items: center;
  gap: 4px;
  margin-top: 0.5rem;
  font-size: 0.85rem;
}

.heading { color: var(--muted-foreground); font-size: 0.7rem; text-align: center; }

.trick {
  justify-self: start;
  text-decoration: underline dotted var(--muted-foreground);
  text-underline-offset: 3px;
  cursor: help;
}

.cell, .option, .column { border-radius: 5px; text-align: center; cursor: pointer; }
.cell, .option { display: block; padding: 0.3rem 0; background: var(--background); box-shadow: inset 0 0 0 1px var(--border); }
.cell.required { background: var(--blush); box-shadow: none; color: var(--primary-text); font-weight: 600; }
:is(.cell, .option):hover:enabled { box-shadow: inset 0 0 0 1px var(--primary); }
:is(.cell, .option)[aria-pressed="true"] { background: var(--primary); color: var(--primary-foreground); }
.cell:disabled, .option:disabled, .column:disabled { opacity: 0.4; cursor: default; }

.roles { display: grid; grid-template-columns: auto auto; gap: 4px; margin-top: 0.4rem; }
.option { display: flex; justify-content: space-between; gap: 0.2rem; padding-inline: 0.35rem; font-size: 0.78rem; text-align: left; white-space: normal; }
.option .count { order: 1; font-weight: 600; }

.histogram { display: flex; gap: 2px; margin-top: 0.2rem; }

.column {
  display: flex;
  flex: 1;
  flex-direction: column;
  align-items: stretch;
  justify-content: end;
  gap: 0;
  min-width: min-content;
  height: 80px;
  padding: 0 3px;
  font-size: 0.78rem;
}

.column .count { color: var(--muted-foreground); font-size: 0.7rem; }
.bar { border-radius: 3px 3px 0 0; background: light-dark(#7c8fb1, #5b7099); transition: height 0.2s; }
.tick { border-top: 1px solid var(--input); font-weight: 600; }
.column:hover:enabled, .column[aria-pressed="true"] { background: var(--blush); }
.column[aria-pressed="true"] .bar { background: var(--primary); }
