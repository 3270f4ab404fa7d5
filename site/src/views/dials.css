aside { display: grid; gap: 0.9rem; align-content: start; padding-top: 1.6rem; font-variant-numeric: tabular-nums; }
dt, h2 { color: var(--faint); font: 600 0.72rem var(--font-sans); letter-spacing: 0.1em; text-transform: uppercase; }
dl { display: grid; grid-template-columns: 1fr 1fr; gap: 0.7rem; margin: 0; }
dl > div { display: block; }
dd { margin: 0.1rem 0 0; font-size: 1.5rem; font-weight: 700; }

.lamp {
  padding: 0.4rem;
  border-radius: 0.6rem;
  background: var(--panel);
  color: var(--faint);
  font-size: 1.2rem;
  font-weight: 800;
  letter-spacing: 0.2em;
  text-align: center;
  text-transform: uppercase;
}

.lit { background: #cf2f1d; color: #fff; box-shadow: 0 0 1.6rem #e8432e80; }

.echo-meter { width: 100%; border-radius: 0.75rem; }
.face { fill: #f8e6b8; }
.band { fill: none; stroke-width: 9; }
.calm { stroke: #2f8a86; }
.ringing { stroke: var(--hot); }
.mark { stroke: var(--ink); stroke-width: 1.5; }
.needle { stroke: var(--ink); stroke-width: 3; stroke-linecap: round; }
.plate { fill: var(--panel); }
.howling .plate { fill: #cf2f1d; }
text { text-anchor: middle; }
.legend { fill: #75633c; font: italic 20px var(--font-heading); }
.verdict { fill: var(--cream); font-size: 16px; font-weight: 700; }

.bar { height: 0.6rem; overflow: hidden; border-radius: 1rem; background: #2c434f; }
.bar > div { height: 100%; background: var(--amber); }
.patience { grid-column: 1 / -1; }
.patience .bar { margin-top: 0.4rem; }
.patience .bar > div { background: var(--go); }

/* A high contrast theme replaces every background but those in its own colors. */
@media (forced-colors: active) {
  .bar { border: 1px solid CanvasText; }
  .bar > div, .patience .bar > div { background: CanvasText; }
}

ul { display: grid; gap: 0.35rem 1.25rem; margin: 0.5rem 0 0; padding: 0; }
li { display: grid; grid-template-columns: 1fr 1fr; align-items: center; margin: 0; white-space: nowrap; }
aside:has(.score) ul { row-gap: 0; }
.off { color: var(--faint); }
.when { text-align: right; }

@media (max-width: 760px) {
  aside { grid-template-columns: 1fr 1fr; padding: 0 0.75rem; }
  .lamp { display: none; }
  section { grid-column: 1 / -1; }
  ul { grid-template-columns: 1fr 1fr; }
}

/* Here they're beside the house, and stay in view if the page is scrolled. */
@media (min-width: 561px) and (max-width: 760px) and (max-height: 480px) {
  aside { position: sticky; top: 0; align-self: start; grid-template-columns: minmax(0, 1fr); gap: 0.3rem; padding: 0.4rem 0.5rem 0 0; }
  dt, h2 { font-size: 0.62rem; }
  dl { gap: 0.3rem; }
  dd { margin: 0; font-size: 0.95rem; line-height: 1.2; }
  .echo-meter { height: 5rem; }
  .patience .bar { margin-top: 0.15rem; }
  ul { grid-template-columns: minmax(0, 1fr); gap: 0; margin: 0; font-size: 0.7rem; line-height: 1.3; }
}
