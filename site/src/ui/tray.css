.tray {
  display: grid;
  grid-area: tray;
  grid-template-columns: var(--filters-width) minmax(0, 1fr);
  align-items: center;
  min-height: 116px;
  border-top: 1px solid var(--border);
  background: var(--card);
}

/* It keeps to the bottom, so that Undo stays put however tall the stairs are. */
.about { align-self: end; padding: 0.5rem 0 1rem 1.25rem; }
.title { display: flex; align-items: center; gap: 0.5rem; }
h2 { margin: 0; font-size: 1rem; }
.trend { margin: 0 0 0.5rem; color: var(--muted-foreground); font-size: 0.8rem; }
.trend .link { font-size: inherit; }
.planner { margin-bottom: 0.3rem; }
.actions { display: flex; gap: 0.2rem; }
.actions .ghost { padding-inline: 0.4rem; }

.invitation {
  margin: 0 1.25rem;
  padding: 1rem 2rem;
  border: 1px dashed var(--input);
  border-radius: var(--radius);
  color: var(--muted-foreground);
  font-size: 0.85rem;
  text-align: center;
}

.tray .run { flex-wrap: nowrap; gap: 4px; overflow-x: auto; padding: 0.5rem 0.75rem 0.3rem; }
.tray .run :global(li) { position: relative; flex: none; align-items: start; gap: 0; padding: 0; border: 0; background: none; box-shadow: none; }

/* The grip sits beside the difficulty, so that the stairs stand side by side. */
.tray .run :global(li > button:first-child) { position: absolute; top: calc(48px + 1.95rem); left: -2px; width: 24px; height: 24px; min-height: 0; padding: 3px 6px; scale: 0.75; }

.stair { --square: 8px; width: 85px; font-size: 0.75rem; line-height: 1.3; text-align: center; }

.riser {
  display: grid;
  place-items: center;
  height: 66px;
  margin-bottom: 2px;
  border-radius: 4px;
  background: linear-gradient(to top, var(--fill, #7c8fb1) var(--rise), var(--panel) var(--rise));
}

.riser :global(.drawing) { box-shadow: 0 1px 3px #0006; }
.dips { --fill: #d9a441; }
.label { display: block; width: 100%; overflow: hidden; font-weight: 600; text-align: center; text-overflow: ellipsis; white-space: nowrap; }
.grade { color: var(--muted-foreground); }
.stair :global(.badge) { display: block; margin-top: 2px; padding: 2px 0.3rem; font-size: 0.75rem; line-height: 1.1; white-space: normal; text-wrap: balance; }
.remove { position: absolute; top: 0; right: 0; display: grid; place-items: center; width: 20px; height: 22px; font-size: 0.75rem; cursor: pointer; }
.remove:hover { color: var(--primary-text); }

/* style.css moves the toasts at this width too. */
@media (max-width: 1000px) {
  .tray { grid-template-columns: minmax(0, 1fr); min-height: 0; }

  /* The buttons go under the stairs, so that Undo stays put while those come and go. */
  .about { order: 1; display: grid; grid-template-columns: 1fr auto; align-items: center; padding: 0.4rem 0.25rem 0.3rem 1rem; }
  h2 { font-size: 0.9rem; }
  .trend { grid-area: 2 / 1; margin: 0; }
  .planner { grid-area: 1 / 2 / 3; margin: 0 0.5rem 0 0.3rem; }
  .actions { grid-area: 3 / 1 / auto / -1; margin-top: 0.3rem; }
  .invitation { display: none; }
}
