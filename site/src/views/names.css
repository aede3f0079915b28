/* The gap at its start keeps the line off the raft's building. */
.leader { stroke: var(--ink); stroke-width: 6; stroke-dasharray: 0 26 1400; pointer-events: none }
