polyline { fill: none; stroke-linecap: round; stroke-linejoin: round; }
.glow { stroke: #fff1cf; opacity: 0.16; }
.ray { stroke: #fff1cf; stroke-dasharray: 12 16; }
