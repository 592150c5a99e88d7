.sweep { fill: var(--paint); fill-opacity: 0.16; stroke: color-mix(in srgb, var(--paint) 75%, black); stroke-width: 1.5; stroke-dasharray: 3 4 }
.edge, .leaf { fill: none; stroke-linecap: round }
.edge { stroke: #1a0c08; stroke-width: 10 }
.leaf { stroke: var(--paint); stroke-width: 6 }
.kind-linked .edge { stroke-width: 14 }
.kind-linked .leaf { stroke-width: 10 }
.hinge { fill: #1a0c08; stroke: var(--paint); stroke-width: 2.5 }

.latch { color: #2a1a04; font-size: 14px }
.latch rect { fill: var(--paint); stroke: #1a0c08; stroke-width: 2 }
.latch text { font: 700 15px var(--font-sans); text-anchor: middle; fill: currentColor }

.cord { fill: none; stroke-linecap: round; opacity: 0.7; transition: opacity 0.2s }
.cord.taut { opacity: 1; filter: drop-shadow(0 0 4px #ff9ec4) }
.rope { stroke: #f7c6da; stroke-width: 3 }
.twist { stroke: #a03b68; stroke-width: 3; stroke-dasharray: 2 5; stroke-linecap: butt }
