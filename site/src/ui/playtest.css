/* Each crease has a handle at both ends, one for each way of folding it. */
.handle {
  --along: calc(var(--hinge) * var(--square) - 13px);
  position: absolute;
  display: grid;
  place-items: center;
  width: 26px;
  height: 26px;
  min-height: 0;
  border-radius: 50%;
  background: #ffffff24;
  color: #fff;
  cursor: pointer;
}

.handle:hover, .handle:focus-visible { background: #cf3f27; }
.handle.left { left: var(--along); top: -29px; }
.handle.right { left: var(--along); bottom: -29px; rotate: 180deg; }
.handle.top { top: var(--along); right: -29px; rotate: 90deg; }
.handle.bottom { top: var(--along); left: -29px; rotate: -90deg; }

.controls { display: flex; gap: 0.4rem; margin: 0.6rem 0; }
.advice { margin: 0; font-size: 0.9rem; }
