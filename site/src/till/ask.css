.ask { display: grid; gap: 0.45rem }
h3 { margin-top: 0.4rem; font: 600 0.9rem var(--font-sans); color: var(--muted-foreground) }

.amount { padding-inline: 0.6rem; font: 1.3rem var(--font-heading); white-space: nowrap }
.amount :global(input) { width: 100%; font: 700 1.9rem var(--font-heading); font-variant-numeric: lining-nums }
.amount:has(:invalid) { border-color: var(--destructive); outline-color: var(--destructive) }

.tray { display: grid; grid-template-columns: 1fr 1fr }
