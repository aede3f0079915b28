#threads { display: block; width: 100%; min-width: 960px; cursor: col-resize; user-select: none }
.now { stroke: var(--ink); stroke-width: 1.5 }
