.sill { stroke: #dccfb2; stroke-width: 3; stroke-dasharray: 5 9; opacity: 0.5; }
.door-edge { stroke: var(--ink); stroke-width: 17; stroke-linecap: round; }
.door { stroke: #7fd0e6; stroke-width: 11; stroke-linecap: round; }
.hinge { fill: var(--amber); stroke: var(--ink); stroke-width: 3; }

.radio { stroke: var(--ink); stroke-width: 3; stroke-linecap: round; stroke-linejoin: round; }
.cord, .wire, .symbol { fill: none; }
.cord, .aerial { stroke: #a9b3b0; }
.case { fill: #8b8f92; }
.cloth { fill: #c5c6c2; }
.dial { fill: #5c6266; }
.switch { fill: #c5c6c2; opacity: 0.6; }
.symbol { stroke-width: 4; opacity: 0.4; }
.halo { fill: var(--go); stroke: none; opacity: 0; }

.playing .case { fill: #b3261a; stroke: #fff1cf; stroke-width: 4; }
.playing .cloth { fill: #fff1cf; }
.playing .dial { fill: #ffd24d; }
.playing .switch { fill: var(--go); opacity: 1; }
.playing .symbol { opacity: 1; }
.playing .halo { opacity: 0.5; }

@media (prefers-reduced-motion: no-preference) {
  .playing .cabinet { animation: blare 0.24s ease-in-out infinite alternate; }
  .playing .halo { animation: glow 0.8s ease-in-out infinite alternate; }
}

@keyframes blare { to { transform: scale(1.04, 1.09); } }
@keyframes glow { to { transform: scale(0.78); } }
