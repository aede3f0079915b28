header { display: flex; flex-wrap: wrap; align-items: center; gap: 2px 4px; margin-bottom: 6px }
h2 { margin-right: auto; padding-right: 12px; font-size: 1.2rem }

.scroller { overflow-x: auto }
#threads { display: block; width: 100%; min-width: 960px; cursor: col-resize; user-select: none }

.night { fill: #2a3a7a17 }
.ruling { stroke: #1d2f3c12 }
.edge { stroke: var(--ruling) }
.time { fill: var(--faded-ink); font-size: 11px; text-anchor: middle }
.dawn { fill: var(--ink); font-weight: 700 }
.lane, .caption { fill: var(--ink); font-size: 13px; font-weight: 600 }
.now { stroke: var(--ink); stroke-width: 1.5 }

.meeting rect, .partner rect { fill: #f2c14e66; stroke: #c4921a; stroke-width: 0.8 }
.meeting path { stroke: #dca92e; stroke-dasharray: 2 2 }
.elsewhere { opacity: 0.35 }
.elsewhere rect { stroke: none }
.partner text { fill: var(--ink); font-size: 11px }
.partner .row-name { font-size: 12px }
.partner .never { fill: var(--faded-ink); font-style: italic }
/* This blanks out any line that would run through the letters. */
.backed { stroke: var(--sheet); stroke-width: 5; stroke-linejoin: round; paint-order: stroke }
.due { fill: var(--ink) }

.thread { transition: opacity 0.2s }
.faint { opacity: 0.14 }
.line, .stay, .missed {
  fill: none;
  stroke: currentColor;
  stroke-linecap: round;
  stroke-linejoin: round;
}
.line { stroke-width: 1.3 }
.stay { stroke-width: 3.6 }
.missed { stroke-width: 2 }
.late { fill: var(--sheet); stroke: currentColor; stroke-width: 2 }
.moon { fill: currentColor; stroke: var(--sheet); stroke-width: 1.2 }

.shortfall { fill: var(--sheet); stroke: var(--bad); stroke-width: 1.8 }
.backing { stroke: var(--sheet); stroke-width: 7 }
.dots { stroke-width: 3; stroke-dasharray: 0 5; stroke-linecap: round }
.gap {
  fill: var(--bad);
  font-size: 12px;
  font-weight: 700;
  stroke: var(--sheet);
  stroke-width: 4;
  paint-order: stroke;
}

ul {
  display: flex;
  flex-wrap: wrap;
  justify-content: end;
  gap: 2px 18px;
  margin: 6px 0 0;
  padding: 0;
}
li {
  display: flex;
  align-items: center;
  gap: 5px;
  margin: 0;
  color: var(--faded-ink);
  font-size: 0.8rem;
}
