.mark { pointer-events: none }
circle, path { fill: none; stroke: #ff8fc7; stroke-width: 3 }
text {
  fill: #ffd9ec;
  font: italic 700 18px var(--font-heading);
  text-anchor: middle;
  dominant-baseline: central;
  stroke: var(--ink);
  stroke-width: 4;
  stroke-linejoin: round;
  paint-order: stroke;
}
.blocked circle { fill: #e0301e; fill-opacity: 0.65; stroke: #fff; stroke-dasharray: 6 4 }
.blocked circle + path { stroke: #fff; stroke-width: 4 }
.leader { stroke-width: 2; stroke-dasharray: 0 20 1400 }
.caution { fill: #ffb454 }
