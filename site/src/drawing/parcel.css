.parcel { display: block; width: 100% }
.sheet { fill: #fffdf8; filter: drop-shadow(0 2px 3px #2b170550) }
.check { fill: #c4302b; opacity: 0.16 }
.sticker { fill: var(--awning); stroke: var(--canvas); stroke-width: 2 }
text { fill: var(--canvas); font-size: 22px; font-weight: 700; text-anchor: middle; dominant-baseline: central }
