.account { display: grid; align-content: start; gap: 0.45rem }
header { display: flex; align-items: center; gap: 1rem; margin-bottom: 0.3rem }
header div { display: grid }
h3 { font-size: 1.25rem; overflow-wrap: anywhere }
small, .opening { font-size: 0.85rem; color: var(--muted-foreground) }
.earned strong { font: 700 1.7rem var(--font-heading); font-variant-numeric: lining-nums }

.opening { display: flex; justify-content: space-between; padding-bottom: 0.3rem; border-bottom: 1px solid var(--border) }
ul { margin: 0; padding: 0 }
li { display: grid; grid-template-columns: auto 1fr auto minmax(4.5rem, auto); align-items: center; gap: 0.5rem; margin: 0.1rem 0 }
li::before { content: ""; width: 0.7rem; height: 0.7rem; border-radius: 50%; background: var(--share) }
.cost { text-align: end }
