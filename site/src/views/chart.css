.lamplit { --window: #ffc93c; --deck: #bfa583 }
.orbit { fill: none; stroke: #ffffff38; pointer-events: none }

.chain {
  fill: none;
  stroke: #dcebe9;
  stroke-width: 3.5;
  stroke-dasharray: 4 6;
  stroke-linecap: round;
  pointer-events: none;
}
