main { padding: 16px 20px 32px; }

.desk {
  display: grid;
  grid-template-columns: minmax(0, 1fr) 370px;
  align-items: start;
  gap: 16px;
}

@media (width < 860px) {
  main { padding-inline: 10px; }
  .desk { grid-template-columns: minmax(0, 1fr); }
}
