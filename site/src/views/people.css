.person { pointer-events: none }
circle { stroke: #fff; stroke-width: 1.5 }
text { fill: #fff; font-size: 11px; font-weight: 700; text-anchor: middle }
