.page {
  display: grid;
  grid-template-columns: clamp(250px, 22vw, 420px) minmax(0, 1fr);
}

main {
  width: 100%;
  max-width: 1200px;
  margin-inline: auto;
  display: grid;
  grid-template-columns: minmax(0, 1fr);
  align-content: start;
  gap: 14px;
  padding: 14px 20px 32px;
}

.bar, .tools {
  display: flex;
  align-items: center;
  gap: 2px;
}

.desk {
  display: grid;
  grid-template: auto 1fr / minmax(0, 1fr) 372px;
  align-items: start;
  gap: 14px;
}

.side {
  position: sticky;
  top: 14px;
  grid-row: span 2;
}

@media (width < 1160px) {
  .page { display: block; }
}

@media (width < 860px) {
  main { padding-inline: 10px; }
  .desk { grid-template: none / minmax(0, 1fr); }
  .side { position: static; grid-row: auto; }
}
