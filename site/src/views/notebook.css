header {
  display: flex;
  flex-wrap: wrap;
  align-items: center;
  gap: 0 10px;
  margin-bottom: 2px;
}

h4 {
  margin: 0;
  font: 600 0.85rem var(--font-sans);
}

.log header { margin-block: 4px 6px; }
.log .hint { margin-top: 6px; }

/* The log's beats aren't neighbors, so each stands by itself. */
.log :global(.beats) {
  grid-template-columns: repeat(auto-fill, minmax(40px, 1fr));
  gap: 4px;
  padding: 4px;
}

.log :global(.beat) { border: 1px solid var(--border); }

.agreement, .matched {
  display: flex;
  align-items: center;
  gap: 6px;
  color: var(--brass);
  font-size: 0.78rem;
}

.matched { color: var(--success); }
.too-many { color: var(--destructive); }

.replay {
  display: flex;
  flex: 100%;
  flex-wrap: wrap;
  align-items: center;
  gap: 2px 10px;
  margin-top: 4px;
}

.replay label {
  display: flex;
  flex-direction: row;
  align-items: center;
  gap: 8px;
  color: var(--muted-foreground);
  font-size: 0.85rem;
}

.replay select { width: auto; }

.players {
  display: flex;
  margin-left: auto;
}

.players button {
  gap: 4px;
  padding-inline: 7px;
}

/* The words change as the pointer moves, and mustn't push the beats out from under it. So there's
   always room for two lines, or three on a phone. */
.calipers-line {
  display: flex;
  align-items: center;
  gap: 8px;
  min-height: 2.4em;
  margin-block: -4px -8px;
  line-height: 1.2;
}

/* On a touch screen, Undo is taller than two lines. */
.calipers-line button { margin-block: -4px; }

.calipers { flex: 1; }
.calipers-line.open { color: var(--foreground); }

@media (width < 560px) {
  .calipers-line { min-height: 3.6em; }

  .stretch header {
    display: grid;
    grid-template-columns: minmax(0, 1fr) auto;
    gap: 0;
  }

  .players { grid-area: 1 / 2 / 3; }
  .players button { padding-inline: 4px; font-size: 0.8rem; }
  .agreement { flex-wrap: wrap; row-gap: 0; }
}
