polyline { fill: none; stroke-linecap: round; stroke-linejoin: round }
.trail { stroke: var(--ball); stroke-width: 3; opacity: 0.4 }

.guide { transition: opacity 0.15s }
.guide.called-off { opacity: 0.15 }
.forecast { stroke: #fff; stroke-width: 4.5; stroke-dasharray: 0 12 }
.forecast.edge { stroke: #0007; stroke-width: 7.5 }
.gauge { fill: none; stroke: var(--ball); stroke-width: 5 }
.handle circle { fill: var(--night); fill-opacity: 0.85; stroke: var(--ball); stroke-width: 2 }
.handle text { font: 700 14px var(--font-sans); text-anchor: middle; fill: #fff }

.ball { transition: opacity 0.2s }
.ball.spent { opacity: 0; transition: opacity 0.3s 0.15s }
.shadow { fill: #0006 }
.holes { fill: #052a36 }
