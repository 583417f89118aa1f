.blank {
  padding: 44px 24px;
  border: 1px dashed var(--border);
  border-radius: 10px;
  text-align: center;
}

.stretch header {
  display: flex;
  flex-wrap: wrap;
  align-items: center;
  gap: 0 10px;
  margin-bottom: 2px;
}

.stretch h4 {
  margin: 0;
  font: 600 0.85rem var(--font-sans);
}

.beats {
  display: grid;
  grid-template-columns: repeat(12, minmax(0, 1fr));
  padding: 3px;
  border-radius: 10px;
  background: var(--well);
}

.beat {
  display: grid;
  grid-template: 1fr auto / minmax(0, 1fr);
  align-items: stretch;
  gap: 2px;
  min-width: 0;
  padding: 6px 0 2px;
  border-radius: 7px;
  text-align: center;
}

.marks {
  display: flex;
  flex-direction: column-reverse;
  align-items: center;
  gap: 2px;
  min-height: 40px;
}

/* A silent beat gets a rest. */
.marks:not(:has(.mark))::before {
  content: "";
  width: 8px;
  height: 2px;
  margin-bottom: 8px;
  background: #3d4878;
}

.mark {
  display: grid;
  place-content: center;
  width: min(30px, 88%);
  height: 19px;
  border-radius: 6px;
  color: var(--ink);
  font-size: 0.75rem;
  font-weight: 700;
  line-height: 1;
}

.unexplained :global(svg) {
  width: 20px;
  height: 20px;
  color: var(--brass);
  fill: var(--brass);
  filter: drop-shadow(0 0 5px #f2c26588);
}

.explained { background: var(--wheel); }

.extra {
  border: 1.5px dashed var(--wrong);
  background: #ff5a4d26;
  color: var(--wheel);
}

.agreement, .matched {
  display: flex;
  align-items: center;
  gap: 6px;
  color: var(--brass);
  font-size: 0.78rem;
}

.matched { color: var(--right); }
.too-many { color: var(--wrong); }

.beat-number {
  color: var(--muted-foreground);
  font-size: 0.72rem;
}

.players {
  display: flex;
  margin-left: auto;
}

.players button {
  gap: 4px;
  padding-inline: 7px;
}

.beat.sounding { background: #f2c26530; }
.beat.sounding .beat-number { color: var(--brass); }
.to-come .marks { visibility: hidden; }

@media (prefers-reduced-motion: no-preference) {
  .sounding .mark { animation: ring 0.42s ease-out; }
}

@keyframes ring {
  0% { transform: scale(1.35) rotate(-16deg); }
  45% { transform: scale(1.12) rotate(10deg); }
}
