form {
  display: flex;
  flex-flow: row wrap;
  align-items: center;
  gap: 8px 10px;
}

form :global(input) { width: 8.5rem; }
.calls { margin-left: auto; }

@media (width < 560px) {
  form button { flex: 1 0 auto; }
}
