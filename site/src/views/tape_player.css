section { display: flex; flex: 1 0 100%; align-items: center; gap: 0.5rem; }
.strip { position: relative; flex: 1; height: 2.9rem; overflow: hidden; border-radius: 0.5rem; background: var(--panel); }
.strip:has(:focus-visible) { outline: 2px solid var(--amber); }
.strip p { padding: 0.8rem; color: var(--faint); }
.strip svg, input { position: absolute; inset: 0; width: 100%; height: 100%; margin: 0; }
input { opacity: 0; cursor: pointer; }
.waveform { stroke: var(--amber); stroke-width: 0.65; }
.switched { stroke: var(--go); stroke-width: 0.4; }
.to-come { position: absolute; inset: 0; border-left: 2px solid var(--cream); background: #1d303a99; }
