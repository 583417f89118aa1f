.help {
  width: 38rem;
  max-width: calc(100vw - 20px);
}

h2 {
  margin-bottom: 12px;
  outline: none;
  font: 600 1.5rem var(--font-heading);
}

h3 {
  margin-block: 14px 4px;
  font: 600 1.2rem var(--font-heading);
}

ol, ul {
  display: grid;
  gap: 6px;
  margin-block: 14px 6px;
  padding-left: 1.3em;
}

b, li::marker { color: var(--brass); }
