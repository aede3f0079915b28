.raft { cursor: grab }
.fixed { cursor: not-allowed }
.shadow { fill: #06283555 }
.deck { fill: var(--deck, #e9c994); stroke: #7a5532; stroke-width: 3; transition: fill 0.6s }
.chosen .deck { stroke: var(--brass) }
.planks { stroke: #b98f5666 }
.plate { fill: var(--plate, var(--ink)) }
text { fill: var(--lettering, #fffaf0); font-size: 13px; font-weight: 600; text-anchor: middle }
