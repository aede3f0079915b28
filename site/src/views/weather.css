.night, .ripples, .dial { pointer-events: none }
.night { fill: #0a1a52 }
.ripples {
  fill: none;
  stroke: #e9f8f4;
  stroke-opacity: 0.22;
  stroke-width: 1.6;
  stroke-linecap: round;
}

circle, .points { fill: none; stroke: #e9f8f4; stroke-width: 1.5 }
.needle { fill: #e9f8f4 }
text { fill: #e9f8f4; font: italic 17px var(--font-heading); text-anchor: middle }
