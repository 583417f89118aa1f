label {
  display: flex;
  flex-flow: row wrap;
  align-items: center;
  gap: inherit;
}

/* It has a line of its own, so that the form's button doesn't move. */
.refusal {
  order: 1;
  flex-basis: 100%;
  color: var(--destructive);
  font-size: 0.85rem;
}
