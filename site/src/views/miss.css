.miss {
  display: flex;
  align-items: center;
  gap: 8px;
  color: var(--destructive);
  font-size: 0.9rem;
}
