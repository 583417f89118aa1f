.axles {
  display: grid;
  gap: 6px;
  padding: 0;
  outline: none;
}

.axles li {
  display: flex;
  align-items: end;
  gap: 7px;
  height: 56px;
  margin: 0;
}

.picture {
  flex: none;
  width: 56px;
  height: 56px;
}

.vacant {
  display: flex;
  flex: 1;
  align-items: center;
  align-self: stretch;
  justify-content: start;
  gap: 12px;
  border-radius: 28px;
  color: var(--muted-foreground);
}

.vacant:hover { color: var(--wheel); }

.socket {
  display: grid;
  place-content: center;
  width: 46px;
  height: 46px;
  margin-left: 5px;
  border: 2px dashed color-mix(in srgb, var(--wheel) 45%, transparent);
  border-radius: 50%;
}

.stepper {
  display: grid;
  flex: 1;
  grid-template: auto 32px / repeat(3, minmax(0, 1fr));
}

.stepper span {
  grid-column: 1 / -1;
  color: var(--muted-foreground);
  font-size: 0.72rem;
  text-align: center;
}

.stepper button, .stepper select {
  width: 100%;
  min-width: 0;
  height: 32px;
  min-height: 0;
  padding: 0;
  border: 0;
  background: var(--well);
  box-shadow: none;
  text-align: center;
}

.stepper select {
  appearance: none;
  border-radius: 0;
  color: var(--wheel);
  font-weight: 700;
  text-align-last: center;
}

.stepper button { border-radius: 8px 0 0 8px; }
.stepper button:last-child { border-radius: 0 8px 8px 0; }
.stepper button:hover { background: var(--accent); }

.axles .icon {
  flex: none;
  width: 32px;
  height: 32px;
  min-height: 0;
}

.latch:enabled {
  border-color: var(--wheel);
  color: var(--wheel);
  box-shadow: 0 0 10px -2px var(--wheel);
}

.latch[aria-pressed="true"] {
  background: var(--wheel);
  color: var(--ink);
}

.twins {
  color: var(--destructive);
  font-size: 0.85rem;
}
