/* The drawing of the table. It's black anodized on the screen, and a line drawing on paper. */
.table-art { display: block; width: 100%; user-select: none }

.breadboard { fill: light-dark(#fff, #1a2029); stroke: light-dark(#222, #3a4556) }
.holes {
  stroke: light-dark(#d3d7dd, #06080c);
  stroke-width: 5.5;
  stroke-linecap: round;
  stroke-dasharray: 0 25;
}
.ruler { fill: var(--muted-foreground); font-size: 8.5px; text-anchor: middle }

.part-name, .flag text {
  font-size: 9.5px;
  font-weight: 650;
  paint-order: stroke;
  stroke: light-dark(#fff, #1a2029);
  stroke-width: 3;
  stroke-linejoin: round;
}
.part-name { fill: light-dark(#111, #d5dce6) }

/* Parts */
.base, .mount, .carriage { stroke: light-dark(#555, #66748a); stroke-width: 0.6 }
.base { fill: light-dark(#f1f3f5, #303a49) }
.mount { fill: light-dark(#e6e9ed, #3d495b) }
.carriage { fill: light-dark(#dde1e6, #546279) }
.rail { stroke: light-dark(#aaa, #161b23); stroke-width: 3; stroke-linecap: round }
.spindle { stroke: #9aa6b6; stroke-width: 2.5 }
.thimble { fill: #c9a45c }
.metal, .screw circle { fill: light-dark(#111, #9aa6b6) }
.screw path { fill: light-dark(#fff, #222a36) }
.laser { fill: light-dark(#fff, #cfd6df); stroke: #555; stroke-width: 0.6 }
.fins { stroke: #7d8898; stroke-width: 1.5 }
.hazard { fill: #ffd23f; stroke: #222; stroke-linejoin: round }
.backing { fill: light-dark(#aab2bd, #0d1117) }
.silver { fill: light-dark(#111, #f4f8ff) }
.glass { fill: #8fc7ff48; stroke: light-dark(#2f6fb0, #b5dbff); stroke-width: 0.8 }
.coating { stroke: light-dark(#2f6fb0, #fff); stroke-width: 1.2 }
.leaves { stroke: light-dark(#111, #cfd6df); stroke-width: 3.5 }
.detector { fill: light-dark(#8fd9b0, #2fbf7f) }
.dump { fill: light-dark(#888, #07090d) }

/* Beams. The two that are compared are nudged apart, so that both show where they run together. */
.table-art polyline { fill: none; stroke-linejoin: round }
.beams { stroke: var(--beam); filter: drop-shadow(0 0 3px light-dark(transparent, #ff4757)) }
.compared { stroke: var(--side); stroke-width: 1.5 }
.compared.side-a { translate: 0.9px 0.9px }
.compared.side-b { translate: -0.9px -0.9px }
.pointed-at { stroke: #fff; stroke-width: 3.5 }

.detected { fill: #d9ffe9; filter: drop-shadow(0 0 4px #3dffa0) }
.blocked { stroke: var(--beam); stroke-width: 2; stroke-linecap: round }
.clipped { fill: light-dark(#c2570a, #ff9d45) }
.escaped { fill: light-dark(#d92d3a, #ff6b78) }
.limited { fill: light-dark(#7b3fd4, #c9a2ff) }

/* Editing. The margin keeps the zoom buttons off the last row of holes. */
#board { margin-bottom: max(0px, 2.9rem - 3%); touch-action: none }
.handle { fill: transparent; stroke-width: 1.2; outline: none; cursor: grab }
.handle:hover { fill: #ffffff14 }
.handle:focus-visible { stroke: #fff8 }
.handle[aria-pressed="true"] { stroke: #fff; stroke-dasharray: 4 2.5 }
.landing-area { fill: transparent; cursor: copy }
.refused { pointer-events: none }
.refused > rect { fill: #ff475755; stroke: #ff4757 }

.pulse { fill: #fff; stroke: #ffffff50; stroke-width: 6; filter: drop-shadow(0 0 6px #ff8a94) }
