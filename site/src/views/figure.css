.figure { stroke: var(--ink); stroke-width: 3; stroke-linejoin: round; stroke-linecap: round; }
.shadow { fill: #000; stroke: none; opacity: 0.4; }
.gown { fill: var(--gown); }
.hair { fill: var(--hair); }
.skin { fill: var(--skin); }
.curler { fill: #ff9fba; stroke-width: 2.5; }
.phone { fill: #ffd24d; }
.white { fill: #fff; stroke: none; }
.pupil, .mouth { fill: var(--ink); stroke: none; }
.sash { fill: none; stroke: #fff; stroke-width: 4; }
.sock-edge { fill: none; stroke-width: 17; }
.sock { fill: none; stroke: #fff; stroke-width: 11; }
.stripes { fill: none; stroke: var(--hot); stroke-width: 11; stroke-dasharray: 4 6; stroke-linecap: butt; }
