@import "stet/look";

@palette { color: #24573f; gray: warm }

/* What's here is shared. Each view's own styles are beside its file. */
:root {
  --font-heading: "Iowan Old Style", "Palatino Linotype", Palatino, Georgia, "Liberation Serif", serif;
  --font-size: 15px;
  --radius: 10px;
  --awning: #1f4a36;
  --canvas: #fffaec;
  --counter: light-dark(#f4ead3, #191612);
  --panel: light-dark(#fffcf4, #25211b);
  --secondary: light-dark(#f3ecdb, #322c24);
  --muted: light-dark(#f5efe0, #2f2a22);
  --butter: light-dark(#fdf0c4, #40351a);
  --lift: 0 1px 2px #2b170518, 0 4px 14px #2b170510;
}

html, body { background: var(--counter); font-variant-numeric: lining-nums tabular-nums }
/* A field that's scrolled to stops short of the till's strip. */
html { scroll-padding-top: 4rem }
h2, h3, p { margin: 0 }
h2, h3 { font-family: var(--font-heading); letter-spacing: 0 }
dialog > h2 { margin-bottom: 0.8rem; font-size: 1.4rem }

.panel { min-width: 0; padding: 1rem 1.15rem; border-radius: 1rem; background: var(--panel); box-shadow: var(--lift) }

.step { display: flex; align-items: center; gap: 0.5rem; min-height: 2rem; font-size: 1.35rem }

.step::before {
  content: attr(data-step);
  flex: none;
  width: 1.5rem;
  border-radius: 50%;
  background: var(--awning);
  color: var(--canvas);
  font: 700 0.85rem/1.5rem var(--font-sans);
  text-align: center;
}

/* On a narrow screen, "Sell as weighed" is fixed at the bottom. Nothing is left under it or over it. */
@media (width < 1000px) {
  html:has(.as-weighed) { scroll-padding-bottom: 5rem }
  body:has(.as-weighed) { padding-bottom: 4.2rem }
  body:has(.as-weighed) .toasts { --toasts-inset: auto 1rem 5rem auto }
}

.fill { display: flex; width: 100% }
.fill > button { flex: 1; padding-inline: 0.3rem }

.presets { display: flex; gap: 0.3rem }
.presets > button { flex: 1 1 auto; padding-inline: 0.3rem; font-size: 0.9rem; white-space: nowrap }
.presets > [aria-pressed="true"] { background: var(--butter); box-shadow: inset 0 0 0 2px #c9951f; color: var(--foreground) }

.screen { display: grid; grid-template-columns: minmax(0, 1fr); gap: 1rem; max-width: 78rem; margin-inline: auto }
.screen > header { display: flex; flex-wrap: wrap; align-items: center; gap: 0.5rem }
.screen > header hgroup { flex: 1 1 18rem }
.screen > header h2 { font-size: 1.8rem }
.screen > header button:not(.primary) { background: var(--panel); box-shadow: var(--lift) }

/* The pies and their legends share these. */
.share-sold { --share: #2f7d57 }
.share-tasted { --share: #e8792f }
.share-trimmed { --share: #5b7fb8 }
.share-difference { --share: #a82652 }
.share-remaining { --share: #f7d774 }
