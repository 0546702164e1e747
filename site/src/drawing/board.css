.board { display: block; width: 100%; color: #4a2c10; cursor: crosshair; user-select: none }

.wood { fill: light-dark(#d3a469, #b4854f); filter: drop-shadow(0 4px 0 #8e6232) drop-shadow(0 3px 3px #2b170540) }
.grain { fill: none; stroke: #8e6232; stroke-width: 0.6; opacity: 0.25 }
.tick { stroke: currentColor; stroke-width: 0.6 }
text { fill: currentColor; font-size: 7px; text-anchor: middle; dominant-baseline: central }

.wedge { fill: none; stroke: #f0602a; opacity: 0.42; rotate: -90deg }
.face { stroke: #b5230f; stroke-width: 0.9; stroke-dasharray: 3 2 }
.edge { stroke: #b5230f; stroke-width: 1.2; stroke-linecap: round }

.knife { cursor: grab; filter: drop-shadow(1px 1px 1.2px #2b170570) }
.blade { fill: #b9c1c7 }
.bevel { fill: #eef2f4 }
.handle { fill: #33231a; stroke: #c9a878; stroke-width: 0.5 }
.rivet { fill: #e3c583 }

@media (prefers-reduced-motion: no-preference) {
  .wedge { transition: stroke-dasharray 250ms ease-out }
  .knife { transition: rotate 250ms ease-out }
}

.board:focus:not(:focus-visible) { outline: none }
