.sea { fill: #2b7f92 }
.shallows { fill: none; stroke: #9fe0d4; stroke-opacity: 0.2; stroke-linejoin: round }
.land { fill: #e6d5a8; fill-rule: evenodd }

text { fill: #e9f8f4; font: italic 16px var(--font-heading); text-anchor: middle }
.reserve circle { fill: #7fbf6a55; stroke: #c6eba8; stroke-width: 1.5; stroke-dasharray: 3 6 }
.rule, .scale text { font-size: 13px }
.scale path { fill: none; stroke: #e9f8f4; stroke-width: 1.5 }
