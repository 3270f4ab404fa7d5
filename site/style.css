@import "stet/look";

@palette { color: #f2b441; gray: cool }

:root {
  --ink: #22262e;
  --night: #14222a;
  --panel: #1d303a;
  --cream: #f8eed8;
  --faint: #a3b6bd;
  --amber: #f2b441;
  --hot: #e8432e;
  --go: #4fdc8c;
  --font-heading: Georgia, "Liberation Serif", serif;
}

body, .studio { background: var(--night); color: var(--cream); }
h1, h2, p { margin: 0; }
h1, h2 { font-family: var(--font-heading); }
dialog { background: var(--panel); color: var(--cream); }
main button:not(.primary) { background: #2c434f; }
main th button:not(.primary) { background: none; }
main button:not(.primary):hover { background: #385361; }

/* The house is as wide as it can be while the desk under it stays in the window. */
.studio {
  display: grid;
  grid-template-columns: minmax(0, max(30rem, (100dvh - 12.5rem) * 1500 / 950)) 14rem;
  gap: 0 0.5rem;
  place-content: center;
  min-height: 100dvh;
  padding: 0.5rem 1rem;
  outline: none;
}

.masthead { grid-column: 1 / -1; display: flex; flex-wrap: wrap; align-items: center; gap: 0.5rem 1rem; padding-left: 1.6rem; }
.masthead h1 { margin-right: auto; font-size: 1.9rem; font-style: italic; letter-spacing: 0.01em; text-shadow: 0.07em 0.07em #e8432ecc, 0.14em 0.14em #e8432e4d; }
[role="tabpanel"] { position: relative; display: grid; grid-template-columns: minmax(0, 1fr); margin: 0; padding: 0; outline: none; }
.volume { display: flex; align-items: center; gap: 0.4rem; }
.volume input { width: 5.5rem; min-width: 0; }
.alert { grid-column: 1 / -1; }
.scene { position: relative; container-type: inline-size; overflow: clip; outline: none; }
.desk { display: flex; flex-wrap: wrap; align-items: center; gap: 0.25rem 1rem; min-height: 7rem; padding-inline: 2.8%; }
.desk > :first-child { flex: 1; }
.desk:has(.result) { flex-wrap: wrap-reverse; }

@media (max-width: 980px), (max-height: 680px) {
  .masthead { gap: 0.5rem; padding-left: 1.1rem; }
  .masthead h1 { font-size: min(1.4rem, 2.1vw); }
  .volume input { width: 4rem; }
}

@media (max-width: 760px) {
  /* A finger on the house steers and can't scroll, so the house has to fit in the window. */
  .studio {
    --widest-house: max(30rem, 100dvh * 1500 / 950);
    grid-template-columns: minmax(0, var(--widest-house));
    align-content: start;
    padding-inline: 0;
  }

  .masthead { gap: 0.4rem; padding-inline: 0.75rem; }
  .masthead h1 { font-size: 1.15rem; }
  .volume input { width: 4rem; }
  .desk { margin-bottom: 0.75rem; }
}

/* On a phone that's held sideways, there's no room under the house, so the dials go beside it. */
@media (min-width: 561px) and (max-width: 760px) and (max-height: 480px) {
  .studio { grid-template-columns: minmax(0, var(--widest-house)) 10rem; column-gap: 0; }
}

@media (max-height: 560px) {
  .masthead { gap: 0.5rem; }
  .masthead h1 { font-size: 1.15rem; }
}
