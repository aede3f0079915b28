.night { fill: #2a3a7a17 }
.ruling { stroke: #1d2f3c12 }
.edge { stroke: var(--ruling) }
.time { fill: var(--faded-ink); font-size: 11px; text-anchor: middle }
.dawn { fill: var(--ink); font-weight: 700 }
.lane { fill: var(--ink); font-size: 13px; font-weight: 600 }
