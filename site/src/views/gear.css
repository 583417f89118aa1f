.gear { overflow: visible; }
.hub { fill: var(--well); }
.hammer { fill: #566089; }

.teeth {
  fill: var(--wheel);
  stroke: var(--wheel);
  stroke-linejoin: round;
  opacity: 0.8;
}

.peg {
  fill: #fff6d8;
  stroke: var(--well);
  stroke-width: 3;
}

.lap {
  fill: var(--foreground);
  font: 700 22px var(--font-sans);
  text-anchor: middle;
}

.striking .hammer { fill: var(--brass); }

.striking .teeth {
  opacity: 1;
  filter: drop-shadow(0 0 7px var(--wheel));
}

@media (prefers-reduced-motion: no-preference) {
  .rotor { transition: rotate 0.22s cubic-bezier(0.3, 1.4, 0.6, 1); }
}
