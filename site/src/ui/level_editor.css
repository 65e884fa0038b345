.editor { width: min(38rem, 100vw - 2rem); --code-min-height: 9rem; --code-max-height: 14rem; }

.format { display: flex; align-items: center; gap: 1rem; font-size: 0.9rem; }
.format p, .format pre { margin: 0; }
.format pre { flex: none; padding: 0.5rem 1rem; line-height: 1.3; }

.findings {
  --square: 9px;
  display: flex;
  flex-wrap: wrap;
  align-items: center;
  gap: 0.6rem;
  min-height: 56px;
}

.findings :global(.drawing) { box-shadow: 0 1px 3px #0006; }

/* A complaint quotes a name, which may be long and have no spaces. */
.danger { overflow-wrap: anywhere; }

.warnings { font-size: 0.85rem; }
.warnings p { margin: 0; font-weight: 600; }
.warnings ul { max-height: 5.5rem; margin: 0; padding: 0; overflow-y: auto; list-style: none; }
.warnings li { margin: 0; }
