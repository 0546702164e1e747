.accounts { display: grid; grid-template-columns: repeat(auto-fill, minmax(min(23rem, 100%), 1fr)); gap: 1rem }

.totals { display: grid; grid-template-columns: repeat(4, 1fr); margin: 0; padding: 0.5rem }
.totals div { padding: 0.6rem 0.9rem; border-radius: 0.7rem }
.result { background: var(--awning); color: var(--canvas) }
dt { margin: 0; font-size: 0.9rem; color: inherit }
dd { margin: 0; font: 700 1.9rem var(--font-heading); font-variant-numeric: lining-nums }
.detail { font: 0.85rem var(--font-sans); color: var(--muted-foreground) }

@media (width < 720px) {
  .totals { grid-template-columns: 1fr 1fr }
}
