.stage {
  --square: 38px;
  --fold-time: 800ms;
  display: grid;
  grid-template: 292px auto / minmax(0, 1fr);
  place-items: center;
  overflow: hidden;
  border-radius: 8px;
  background: radial-gradient(circle at 50% 40%, #ffffff1c, transparent 70%), var(--indigo);
}

.folding, .resting, .overlay { position: relative; grid-area: 1 / 1; }
.frame { width: calc(var(--width) * var(--square)); height: calc(var(--height) * var(--square)); }
.region { position: absolute; left: calc(var(--x) * var(--square)); top: calc(var(--y) * var(--square)); }
.cutout, .resting { overflow: hidden; box-shadow: 0 1px 6px #0006; }

.left { --over: rotateY(180deg); --toward: to right; }
.right { --over: rotateY(-180deg); --toward: to left; }
.top { --over: rotateX(-180deg); --toward: to bottom; }
.bottom { --over: rotateX(180deg); --toward: to top; }

.folding { perspective: 900px; animation: slide var(--fold-time) ease-in-out both; }

.flap, .face {
  position: absolute;
  inset: 0;
  transform-origin: calc(var(--hinge) * var(--square)) calc(var(--hinge) * var(--square));
}

.flap { transform-style: preserve-3d; animation: turn var(--fold-time) ease-in-out both; }
.face { backface-visibility: hidden; }
.face.landed { transform: var(--over); }
.face .cutout { animation: shade var(--fold-time) ease-in-out; }

/* What shows through a flap, and whatever is laid over it, wait until it has come down. */
.animated .overlay, .face.landed :global(.faint) { animation: appear 200ms var(--fold-time) backwards; }

.guide {
  box-sizing: border-box;
  border: 0 dashed #cf3f27;
  background: linear-gradient(var(--toward), #cf3f2738, #cf3f270d);
  pointer-events: none;
}

.guide.left { border-right-width: 2px; }
.guide.right { border-left-width: 2px; }
.guide.top { border-bottom-width: 2px; }
.guide.bottom { border-top-width: 2px; }

.stamp { opacity: 0; pointer-events: none; animation: stamp 700ms ease-out var(--fold-time); }

.score { display: flex; align-items: center; gap: 4px; width: 100%; padding: 5px 10px; background: #0003; color: #e6eaf3; font-size: 0.78rem; }
.goal { margin-left: 4px; opacity: 0.8; }
.progress { margin-left: auto; white-space: nowrap; }

/* A token has a mark in both its states, and the second is uncovered as the flap lands. */
.token { display: grid; width: 20px; border-radius: 4px; background: var(--paper); }
.token :global(.emblem) { grid-area: 1 / 1; }
.token :global(.emblem:last-child) { opacity: 0; }
.token.met :global(.emblem:last-child) { opacity: 1; transition: opacity 200ms var(--fold-time); }

@keyframes stamp {
  0% { scale: 2; }
  20%, 70% { scale: 1; opacity: 1; }
}

@keyframes turn { to { transform: var(--over); } }
@keyframes shade { 50% { filter: brightness(0.78); } }
@keyframes appear { from { opacity: 0; visibility: hidden; } }

@keyframes slide {
  to { translate: calc(var(--slide-x) * var(--square)) calc(var(--slide-y) * var(--square)); }
}

@media (prefers-reduced-motion: reduce) {
  .stage { --fold-time: 0ms; }
}
