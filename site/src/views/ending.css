.panel.ending {
  --wheel: var(--brass);
  display: flex;
  flex-wrap: wrap;
  align-items: center;
  justify-content: space-between;
  gap: 20px;
  padding: 20px;
  outline: none;
}

.panel.won {
  border-color: #f2c26599;
  background: radial-gradient(circle at 85% 40%, #f2c2652b, transparent 55%), var(--card);
}

.verdict {
  display: grid;
  gap: 12px;
}

.ending .verdict h3 { font-size: 1.8rem; }
.won h3 { color: var(--brass); }

ul {
  display: flex;
  flex-wrap: wrap;
  gap: 8px 14px;
  padding: 0;
  font-size: 0.85rem;
}

li {
  display: flex;
  align-items: center;
  margin: 0;
}

.misses {
  display: grid;
  gap: 4px;
  padding: 0;
}

.stars li {
  gap: 5px;
  color: var(--muted-foreground);
}

.stars .earned { color: var(--foreground); }

.earned :global(svg) {
  color: var(--brass);
  fill: var(--brass);
}

.hindsight { flex-basis: 100%; }
.revealed { column-gap: 8px; }
.revealed li { flex-direction: column; }
.revealed .hint { font-size: 0.72rem; }

.picture {
  width: 70px;
  height: 70px;
  margin-bottom: 6px;
}
