.crank {
  display: grid;
  grid-template-columns: auto auto 1fr;
  gap: 6px;
  padding: 8px 10px 10px;
  border-radius: 10px;
  background: var(--well);
  touch-action: manipulation;
}

.aligned { box-shadow: 0 0 0 1px var(--brass), 0 0 18px #f2c26533; }

.dial {
  grid-column: 1 / -1;
  color: var(--muted-foreground);
  text-align: center;
}

.position b {
  margin-left: 4px;
  color: var(--foreground);
  font-family: var(--font-heading);
  font-size: 1.5rem;
}

.next-strike { grid-column: 1 / -1; }
.aligned b { color: var(--brass); }

.crank-hint {
  min-height: 2lh;
  margin-top: -4px;
}
