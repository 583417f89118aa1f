.example {
  margin: 0;
  padding: 14px;
  border: 1px dashed #3d4878;
  border-radius: 10px;
}

.title {
  margin-bottom: 6px;
  font: italic 1.05rem var(--font-heading);
}

.line {
  display: grid;
  grid-template-columns: 3.8rem repeat(12, minmax(0, 1fr));
  place-items: center;
  padding-block: 5px;
}

small { color: var(--muted-foreground); font-size: 0.78rem; }
.line > small { justify-self: start; }

.dot {
  width: 4px;
  height: 4px;
  border-radius: 50%;
  background: #3d4878;
}

.dot.struck {
  width: 14px;
  height: 14px;
  background: var(--wheel);
}

.heard {
  margin-block: 5px 8px;
  padding-top: 10px;
  border-top: 1px solid var(--border);
}

.bells {
  display: flex;
  flex-direction: column-reverse;
  align-items: center;
  align-self: end;
  gap: 2px;
  color: var(--brass);
}

.bells :global(svg) { fill: currentColor; }
