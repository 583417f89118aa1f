nav {
  display: flex;
  flex: 1;
  gap: 2px;
}

nav a {
  display: grid;
  flex: 0 1 118px;
  align-content: start;
  padding: 5px 2px 6px;
  border-bottom: 2px solid var(--border);
  border-radius: 8px 8px 0 0;
  color: var(--muted-foreground);
  line-height: 1.25;
  text-align: center;
  text-decoration: none;
}

nav a:hover { background: var(--card); }
nav b { font: 600 clamp(0.8rem, 3.6vw, 1.05rem) var(--font-heading); }
nav small { font-size: 0.72rem; }

nav a[aria-current] {
  border-color: var(--brass);
  background: var(--card);
  color: var(--foreground);
}

.stars {
  display: inline-block;
  margin-inline: 4px;
  color: var(--brass);
}

.heading {
  display: flex;
  flex-wrap: wrap;
  align-items: center;
  gap: 2px;
}

h2 {
  margin-right: 8px;
  font: 600 1.75rem/1.2 var(--font-heading);
}

.brief {
  flex-basis: 100%;
  padding-right: max(0px, 100% - 41rem);
  color: var(--muted-foreground);
}

.brief b { color: var(--foreground); }

/* This leaves room for the tools, until they move up into the banner. */
@media (width >= 1160px) {
  nav { margin-right: 120px; }
}

/* Seven names don't fit across a phone, so they take two rows. */
@media (width < 720px) {
  nav { flex-wrap: wrap; }
  nav a { flex: 1 0 23%; }
}
