@import "stet/look";

@palette { color: #0f766e; gray: warm }

:root {
  --font-heading: "Iowan Old Style", "Palatino Linotype", Georgia, "Liberation Serif", serif;
  --font-sans: -apple-system, "Segoe UI", Roboto, "Helvetica Neue", Arial, sans-serif;

  /* Each of these colors means the same in the grid, the findings and the charts. */
  --counted: light-dark(#0f8a7e, #35b8a8);
  --intake: light-dark(#d97a06, #f0a23b);
  --month: light-dark(#7c4ddb, #a98bf5);
  --cell: light-dark(#d6408b, #f07ab4);
  --planned: light-dark(#6f9be8, #5b8be0);
  --flagged: light-dark(#c81e1e, #ff8078);

  --intake-fill: light-dark(#fbd394, #6e4a17);
  --month-fill: light-dark(#d5c4fa, #503d85);
  --cell-fill: light-dark(#f8bfdb, #743253);
  --stripes: repeating-linear-gradient(135deg, transparent 0 3px, color-mix(in srgb, var(--card) 80%, transparent) 3px 7px);
}

html, body { background: light-dark(#f7f5f0, #161514) }

/* A cell that is scrolled to has to clear the bar that explains it. */
html { scroll-padding-bottom: 5.5rem }

@media (max-width: 50rem) {
  html { scroll-padding-bottom: 9rem }
}

.tone-intake { --tone: var(--intake) }
.tone-month { --tone: var(--month) }
.tone-cell { --tone: var(--cell) }
.tone-flagged { --tone: var(--flagged) }

.panel {
  min-width: 0;
  padding: 1rem;
  border: 1px solid var(--border);
  border-radius: 12px;
  background: var(--card);
}

.panel h2 { margin: 0; font-size: 1.2rem }
