/* Only the box's width decides where things go. If the beat or the stride did, a turn could move
   the buttons. */
.crank {
  container-type: inline-size;
  display: flex;
  flex-wrap: wrap;
  gap: 6px;
  padding: 8px 10px 10px;
  border-radius: 10px;
  background: var(--well);
  touch-action: manipulation;
}

.aligned { box-shadow: 0 0 0 1px var(--brass), 0 0 18px #f2c26533; }

.dial {
  flex: 100%;
  color: var(--muted-foreground);
  text-align: center;
}

.position b {
  margin-left: 4px;
  color: var(--foreground);
  font-family: var(--font-heading);
  font-size: 1.5rem;
}

/* Here the last beat wouldn't fit beside its label. */
@container (width < 19rem) {
  .position b { display: block; margin-left: 0; line-height: 1.2; }
}

.back { flex: auto; }

/* This always has room for "Crank +390,795,300", the longest stride, or else takes its own row. */
.forward {
  flex: 999 1 calc(17ch + 2rem);
  min-width: 0;
  padding-inline: 4px;
}

.next-strike { flex: 100%; }
.aligned b { color: var(--brass); }

.crank-hint {
  min-height: 2lh;
  margin-top: -4px;
}
