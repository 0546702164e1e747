.checkout { grid-area: receipt; display: grid; grid-template-columns: minmax(0, 1fr); gap: 0.8rem }
.paper { filter: drop-shadow(0 2px 3px #2b170530) }
.checkout:focus { outline: none }
.checkout > button { background: var(--panel); box-shadow: var(--lift) }
p { text-align: center }

form { display: grid; grid-template-columns: minmax(0, 1fr) minmax(0, 1.15fr); align-items: center; gap: 0.5rem; max-width: none }
input { background: var(--panel) }
output { font-weight: 600; text-align: center }
button { width: 100%; min-height: 2.75rem; padding-inline: 0.3rem; white-space: nowrap }
