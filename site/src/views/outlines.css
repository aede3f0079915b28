.outlines { pointer-events: none; stroke-width: 3.5 }
.outline { fill: #ffffff26; stroke: #fff; stroke-dasharray: 11 7 }
.leader { stroke: #fff }
.gap { stroke: #ff7a5c; stroke-width: 5; stroke-linecap: round }
.label { --plate: #fff; --lettering: var(--ink) }
.label:first-child { --plate: var(--bad); --lettering: #fff }

@media (width < 600px) {
  .outlines { stroke-width: 6 }
  .gap { stroke-width: 12 }
}
