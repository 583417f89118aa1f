@import "stet/look";

@palette { color: #f2c265 }

/* It is always night here, whatever the device prefers, so only the dark colors are seen. */
:root {
  color-scheme: dark;
  --background: light-dark(white, #0d1226);
  --card: light-dark(white, #161d38);
  --popover: light-dark(white, #1b2344);
  --muted: light-dark(white, #1b2344);
  --accent: light-dark(white, #242c52);
  --secondary: light-dark(white, #262e56);
  --selected: light-dark(white, #262e56);
  --border: light-dark(silver, #2c365f);
  --input: light-dark(black, #8590ba);
  --foreground: light-dark(black, #ece8dc);
  --muted-foreground: light-dark(black, #a6aecb);
  --well: #0f152d;
  --brass: #f2c265;
  --ink: #17122b;
  --font-heading: "Iowan Old Style", "Palatino Linotype", Palatino, Georgia, "Liberation Serif", serif;
  --radius: 10px;
  --font-size: 0.9375rem;
}

body {
  font-variant-numeric: lining-nums tabular-nums;
}

h1, h2, h3, p, ul, ol {
  margin: 0;
}

.panel {
  display: grid;
  gap: 12px;
  grid-template-columns: minmax(0, 1fr);
  padding: clamp(10px, 2.5vw, 16px);
  border: 1px solid var(--border);
  border-radius: 14px;
  background: var(--card);
}

.panel > header {
  display: flex;
  align-items: center;
  justify-content: space-between;
  gap: 12px;
}

.panel h3 {
  font: 600 1.3rem/1.2 var(--font-heading);
}

.hint {
  color: var(--muted-foreground);
  font-size: 0.85rem;
}

/* A rival wheel has the same color on the bench and in the notebook. */
.axle-0 { --wheel: #6fd6e3; }
.axle-1 { --wheel: #c9a6ff; }
.axle-2 { --wheel: #9be08a; }
.axle-3 { --wheel: #ff9fd0; }
.axle-4 { --wheel: #8fb1ff; }
.axle-5 { --wheel: #e9e4d6; }
