.stage { position: relative; aspect-ratio: 960 / 600; user-select: none }
.stage > svg { display: block; width: 100% }
