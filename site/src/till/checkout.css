.checkout { grid-area: receipt; display: grid; grid-template-columns: minmax(0, 1fr); gap: 0.8rem }
.paper { filter: drop-shadow(0 2px 3px #2b170530) }
