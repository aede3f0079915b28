.building { stroke: var(--ink); stroke-width: 1.2; stroke-linejoin: round }
.walls { fill: #fffaf0 }
.roofs { fill: var(--roof) }
.windows { fill: var(--window, #a9d3dc); stroke-width: 0.8; transition: fill 0.6s }
.details { fill: var(--ink); stroke: none }

.kind-cottages { --roof: #d9573b }
.kind-terraces { --roof: #c9457a }
.kind-office { --roof: #3f6fb0 }
.kind-works { --roof: #6c7480 }
.kind-school { --roof: #eeb02f }
.kind-market { --roof: #3f9c67 }
.kind-tavern { --roof: #8655a8 }
.kind-ferry { --roof: #ef8a3c }
