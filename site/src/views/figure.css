.figure { stroke: var(--ink); stroke-width: 3; stroke-linejoin: round; stroke-linecap: round; }
.outfit-0 { --gown: #3f7fd9; --hair: #d9d4e6; --skin: #f8cfae; }
.outfit-1 { --gown: #2fa37c; --hair: #c2572b; --skin: #fbd9bf; }
.outfit-2 { --gown: #7c4fc4; --hair: #35282b; --skin: #b97d54; }
.outfit-3 { --gown: #1f9bb5; --hair: #8e8e96; --skin: #99643f; }
.outfit-4 { --gown: #3b5ba9; --hair: #f1e3b4; --skin: #eebd92; }

.shadow { fill: #000; stroke: none; opacity: 0.4; }
.gown { fill: var(--gown); }
.hair { fill: var(--hair); }
.skin { fill: var(--skin); }
.curler { fill: #ff9fba; stroke-width: 2.5; }
.phone { fill: #ffd24d; }
.white { fill: #fff; stroke: none; }
.pupil, .mouth { fill: var(--ink); stroke: none; }
.sash { fill: none; stroke: #fff; stroke-width: 4; }
.sock-edge { fill: none; stroke-width: 17; }
.sock { fill: none; stroke: #fff; stroke-width: 11; }
.stripes { fill: none; stroke: var(--hot); stroke-width: 11; stroke-dasharray: 4 6; stroke-linecap: butt; }
