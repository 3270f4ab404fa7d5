.shade { fill: #04070f; fill-opacity: 0.68; }
.unlit { stop-color: #04070f; stop-opacity: 0.68; }
.beam { stop-color: #ffe9b0; stop-opacity: 0.2; }
.beam-edge { stop-color: #ffe9b0; stop-opacity: 0.03; }
.torchlit { fill: url(#torch); }

.bearing { fill: var(--cream); stroke: var(--ink); stroke-width: 1.2; stroke-linejoin: round; }
