.anchor { cursor: grab; outline: none; transition: opacity 0.2s }
.covered:not(.chosen, :hover) { opacity: 0.3 }
.anchor path { fill: none; stroke: var(--ink); stroke-width: 2; stroke-linecap: round }
.reach { fill: transparent }
.buoy { fill: #f4fbf9; stroke: var(--ink); stroke-width: 1.5 }
.chosen .buoy { fill: var(--brass) }
.fixed { cursor: not-allowed }
.fixed .buoy { fill: #93a5ab }
.anchor:hover .reach { fill: #ffffff22 }
.anchor:focus-visible .reach { stroke: #fff; stroke-width: 3 }

.swing { cursor: move; fill: none }
.band { stroke: transparent; stroke-width: 32 }
.swing:hover .band { stroke: #ffd16630 }
.line { stroke: var(--brass); stroke-width: 2 }

.hour, .clearance { pointer-events: none }
.hour circle { fill: #124452; stroke: var(--brass); stroke-width: 1.2 }
.hour text { fill: var(--brass); font-size: 12px; font-weight: 600; text-anchor: middle }
.clearance { fill: #06283530; stroke: #ffb3a3; stroke-dasharray: 4 6 }

/* On a phone the chart is a third of its usual size, and a finger needs more to aim at. */
@media (width < 600px) {
  .anchor > * { scale: 1.7 }
  .band { stroke-width: 64 }
}
