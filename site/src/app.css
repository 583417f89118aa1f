.page {
  display: grid;
  grid-template-columns: clamp(250px, 22vw, 420px) minmax(0, 1fr);
}

main {
  width: 100%;
  max-width: 1200px;
  margin-inline: auto;
  display: grid;
  grid-template-columns: minmax(0, 1fr);
  align-content: start;
  gap: 14px;
  padding: 14px 20px 32px;
}

.top {
  position: relative;
  display: grid;
  gap: 14px;
}

.tools {
  position: absolute;
  inset: 6px 0 auto auto;
  display: flex;
}

.desk {
  display: grid;
  grid-template: auto 1fr / minmax(0, 1fr) 372px;
  align-items: start;
  gap: 14px;
}

.side {
  position: sticky;
  top: 14px;
  grid-row: span 2;
}

@media (width < 1160px) {
  .page { display: block; }

  /* The tools move up into the banner. */
  .top { position: static; }
  .tools { inset: 88px auto auto 10px; z-index: 1; }
  .tools button { color: var(--foreground); }
}

@media (width < 860px) {
  main { padding-inline: 10px; }
  .desk { grid-template: none / minmax(0, 1fr); }
  .side { position: static; grid-row: auto; }
}
