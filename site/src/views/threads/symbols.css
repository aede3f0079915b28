.line, .stay, .missed {
  fill: none;
  stroke: currentColor;
  stroke-linecap: round;
  stroke-linejoin: round;
}
.line { stroke-width: 1.3 }
.stay { stroke-width: 3.6 }
.missed { stroke-width: 2 }
.late { fill: var(--sheet); stroke: currentColor; stroke-width: 2 }
.moon { fill: currentColor; stroke: var(--sheet); stroke-width: 1.2 }
.due { fill: var(--ink) }

.shortfall { fill: var(--sheet); stroke: var(--bad); stroke-width: 1.8 }
.backing { stroke: var(--sheet); stroke-width: 7 }
.dots { stroke-width: 3; stroke-dasharray: 0 5; stroke-linecap: round }
