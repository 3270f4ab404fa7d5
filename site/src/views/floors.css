.rug { --pile: #2c6563; fill: none; stroke: #a9b3b080; }
.rug.second { --pile: #544c86; }
.fringe { stroke-width: 14; stroke-dasharray: 4 4; }
.pile { fill: var(--pile); stroke: none; }
.border { stroke-width: 5; }
.stitching { stroke-width: 3; stroke-dasharray: 10 7; }
