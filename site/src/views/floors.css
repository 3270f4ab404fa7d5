.rug { --pile: #9fc0b4; fill: none; stroke: #fbf3df; }
.rug.second { --pile: #b9b4d4; }
.fringe { stroke-width: 14; stroke-dasharray: 4 4; }
.pile { fill: var(--pile); stroke: none; }
.border { stroke-width: 5; }
.stitching { stroke-width: 3; stroke-dasharray: 10 7; }
