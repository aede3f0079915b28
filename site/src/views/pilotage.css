.mark { pointer-events: none }
circle, path { fill: none; stroke: #ff8fc7; stroke-width: 3 }
text {
  fill: #ffd9ec;
  font: italic 700 18px var(--font-heading);
  text-anchor: middle;
  stroke: var(--ink);
  stroke-width: 4;
  stroke-linejoin: round;
  paint-order: stroke;
}
.blocked circle { fill: var(--bad); stroke: #fff; stroke-dasharray: 6 4 }
.blocked path { stroke: #fff; stroke-width: 4 }
.caution { fill: #ffb454 }

.onward { border-color: transparent; background: var(--good); color: #fff }
.par { flex: 1; color: var(--faded-ink); font-size: 0.85rem }

@media (width < 600px) {
  .mark > * { scale: 1.8 }
}
