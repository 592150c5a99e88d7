.door, .sweep { --paint: var(--push) }

.sweep { fill: var(--paint); fill-opacity: 0.12; stroke: var(--paint); stroke-opacity: 0.6; stroke-dasharray: 3 4 }
.edge, .leaf { fill: none; stroke-linecap: round }
.edge { stroke: #1a0c08; stroke-width: 10 }
.leaf { stroke: var(--paint); stroke-width: 6 }
.hinge { fill: #1a0c08; stroke: var(--paint); stroke-width: 2.5 }
