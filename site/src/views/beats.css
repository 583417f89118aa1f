.beats {
  display: grid;
  grid-template-columns: repeat(12, minmax(0, 1fr));
  padding: 3px;
  border-radius: 10px;
  background: var(--well);
}

.beat {
  display: grid;
  grid-template: 1fr auto / minmax(0, 1fr);
  align-items: stretch;
  gap: 2px;
  min-width: 0;
  padding: 6px 0 2px;
  border-radius: 7px;
  text-align: center;
}

.marks {
  display: flex;
  flex-direction: column-reverse;
  align-items: center;
  gap: 2px;
  min-height: 40px;
}

/* A silent beat gets a rest. */
.marks:not(:has(.mark))::before {
  content: "";
  width: 8px;
  height: 2px;
  margin-bottom: 8px;
  background: #3d4878;
}

.mark {
  display: grid;
  place-content: center;
  width: min(30px, 88%);
  height: 19px;
  border-radius: 6px;
  color: var(--ink);
  font-size: 0.75rem;
  font-weight: 700;
  line-height: 1;
}

.unexplained :global(svg) {
  width: 20px;
  height: 20px;
  color: var(--brass);
  fill: var(--brass);
  filter: drop-shadow(0 0 5px #f2c26588);
}

.explained { background: var(--wheel); }

.extra {
  border: 1.5px dashed var(--destructive);
  background: #ff5a4d26;
  color: var(--wheel);
}

.beat-number {
  color: var(--muted-foreground);
  font-size: 0.72rem;
}

.beat:hover { background: var(--accent); }
.beat.fits { background: #8fe0b033; box-shadow: inset 0 -3px var(--success); }
.beat.clashes { background: repeating-linear-gradient(135deg, #ff5a4d44 0 4px, transparent 4px 8px); }
.beat[aria-pressed="true"] { box-shadow: inset 0 0 0 2px var(--foreground); }
.beat.sounding { background: #f2c26530; }
.beat.sounding .beat-number { color: var(--brass); }
.to-come .marks { visibility: hidden; }

@media (prefers-reduced-motion: no-preference) {
  .sounding .mark { animation: ring 0.42s ease-out; }
}

@keyframes ring {
  0% { transform: scale(1.35) rotate(-16deg); }
  45% { transform: scale(1.12) rotate(10deg); }
}
