@import "stet/look";

@palette { color: #24573f; gray: warm }

/* What's here is shared. Each view's own styles are beside its file. */
:root {
  --font-heading: "Iowan Old Style", "Palatino Linotype", Palatino, Georgia, "Liberation Serif", serif;
  --font-size: 15px;
  --radius: 10px;
  --awning: #1f4a36;
  --canvas: #fffaec;
  --counter: light-dark(#f4ead3, #191612);
  --panel: light-dark(#fffcf4, #25211b);
  --butter: light-dark(#fdf0c4, #40351a);
  --lift: 0 1px 2px #2b170518, 0 4px 14px #2b170510;
}

body { background: var(--counter); font-variant-numeric: lining-nums tabular-nums }
h2, h3, p { margin: 0 }

.panel { min-width: 0; padding: 1rem 1.15rem; border-radius: 1rem; background: var(--panel); box-shadow: var(--lift) }
