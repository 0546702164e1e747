.look-alpine { --paste: #f7dc8b; --rind: #a9743c; --side: #7d5228; --speck: #ddb75a }
.look-holes { --paste: #fbdf74; --rind: #e3a72f; --side: #b57d1c; --speck: #dfae3b }
.look-waxed { --paste: #fbc962; --rind: #c4302b; --side: #8d1e1c; --speck: #e5a63c }
.look-blue { --paste: #f3eed7; --rind: #a39a80; --side: #77705b; --speck: #5f8589 }
.look-bloomy { --paste: #f9e8b0; --rind: #fffdf6; --side: #cfc4a8; --speck: #ecd389 }
.look-herbed { --paste: #f4e7ae; --rind: #6f8a45; --side: #4c6130; --speck: #6f8a45 }
.look-ashed { --paste: #fdfaf1; --rind: #55565c; --side: #35363b; --speck: #c9c6bd }

/* The hard shadow is the side of the wheel. */
.slice { filter: drop-shadow(0 4px 0 var(--side)) drop-shadow(0 2px 2px #2b170555) }
.paste { fill: var(--paste); stroke: var(--side); stroke-width: 0.7; stroke-linejoin: round; vector-effect: non-scaling-stroke }
.rind { fill: none; stroke: var(--rind); stroke-width: 5 }
.under-rind { fill: none; stroke: var(--side); stroke-width: 5; opacity: 0.16 }
ellipse { fill: var(--speck) }

.outline { fill: none; stroke: currentColor; stroke-dasharray: 3 4; opacity: 0.35; vector-effect: non-scaling-stroke }
.thumbnail { flex: none; width: var(--thumbnail, 3.75rem); height: auto; overflow: visible }
