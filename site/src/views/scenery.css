.pile { fill: #5c1a2b }
.fan { fill: none; stroke: #7a2a39; stroke-width: 1.5 }
.stud { fill: #96593f }
.grout { fill: #26383d }
.tile { fill: #31474d }

.mat { fill: #2b0e17; stroke: var(--brass); stroke-width: 2 }
.mat-trim { fill: none; stroke: var(--brass); stroke-dasharray: 1 5; stroke-linecap: round }

.walls, .wall-shadow { fill: none; stroke-linecap: round }
.walls { stroke: var(--ivory); stroke-width: 6 }
.wall-shadow { stroke: #000; stroke-width: 16; opacity: 0.25 }

.pot { fill: #3a2416; stroke: var(--brass); stroke-width: 2.5 }
.frond { fill: #2f7d52; stroke: #17442c; stroke-width: 0.8 }
.frond.pale { fill: #4aa56c }
