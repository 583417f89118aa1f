.stone { fill: #363f6e; }
.roof { fill: #222952; }
.ledge { fill: #4d578c; }
.moonlit { fill: #cfd8ff1c; }
.mortar { fill: none; stroke: #0d122640; }
.vane { fill: none; stroke: var(--brass); stroke-width: 2; stroke-linecap: round; }
.opening { fill: #0a0d20; stroke: #5a659e; stroke-width: 3; }

.bell { fill: var(--brass); filter: drop-shadow(0 0 8px #f2c26555); }
.shine { fill: none; stroke: #fff3c9; stroke-width: 2; stroke-linecap: round; }

.ring {
  fill: none;
  stroke: var(--brass);
  stroke-width: 3;
  transform-box: fill-box;
  transform-origin: center;
}

.face { fill: #f7e9c2; stroke: #b98a35; stroke-width: 4; filter: drop-shadow(0 0 14px #f2c26577); }
.dial { fill: none; stroke: #b98a35; }
.numeral { fill: var(--ink); font: 700 11px var(--font-heading); text-anchor: middle; }
.hand { fill: var(--ink); }

.shutter { fill: #5b4136; }
.question { fill: var(--brass); font: 700 27px var(--font-heading); text-anchor: middle; }
.works { --wheel: var(--brass); }

@media (prefers-reduced-motion: no-preference) {
  .long { transition: rotate 0.2s cubic-bezier(0.3, 1.3, 0.6, 1); }
  .swinging { animation: swing 0.44s ease-out; }
  .ring { animation: spread 0.44s ease-out forwards; }
}

@keyframes swing {
  15% { rotate: 16deg; }
  60% { rotate: -9deg; }
}

@keyframes spread {
  from { scale: 0.8; }
  50% { opacity: 0.8; }
  to { scale: 1.5; opacity: 0; }
}
