.drawing { display: block; width: calc(var(--columns) * var(--square)); max-width: none; height: auto; }
.emblem { display: block; width: 100%; }

.front { fill: var(--paper); }
.back { fill: #f2d5a6; }
.grid, .edges { fill: none; vector-effect: non-scaling-stroke; }
.grid { stroke: #6b553024; }
.edges { stroke: #6b5530a0; stroke-width: 1.5; }

.ring { fill: #cf3f27; }
.diamond { fill: #27508f; }
.clover { fill: #46803d; }
.cross { fill: #2b2622; }
.seal + path { fill: var(--paper); }
.faint { opacity: 0.26; }
