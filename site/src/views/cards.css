.notice {
  position: absolute;
  inset: 50% auto auto 50%;
  translate: -50% -50%;
  display: grid;
  gap: 0.6rem;
  width: max-content;
  max-width: 94%;
  padding: clamp(1rem, 3vw, 1.75rem);
  border: 2px solid var(--amber);
  border-radius: 1rem;
  background: var(--night);
  box-shadow: 0 1rem 3rem #000a;
  text-align: center;
  animation: appear 0.3s ease-out;
}

@keyframes appear { from { opacity: 0; } }

h2 { font-size: clamp(1.4rem, 3vw, 2rem); font-style: italic; }
ul { display: flex; justify-content: center; gap: 1.25rem; margin: 0.5rem 0; padding: 0; }
li { display: grid; justify-items: center; align-content: start; gap: 0.3rem; color: var(--faint); }
li :global(svg) { width: 2.5rem; height: 2.5rem; stroke-width: 1.2; }
.remark { color: var(--faint); }
.earned { color: var(--amber); }
.earned :global(svg) { fill: currentColor; }
footer { display: flex; flex-wrap: wrap; justify-content: center; gap: 0.5rem; margin-top: 0.4rem; }

/* On a phone, the result lies over the house, which is the first row of the line's panel. */
.result { grid-area: 1 / 1 / 2 / 2; }

/* On a desktop it stays on the desk, beside the captions. */
@media (min-width: 761px) and (min-height: 481px) {
  .result {
    position: static;
    translate: none;
    grid-template-columns: auto auto;
    gap: 0.2rem 1rem;
    align-items: baseline;
    max-width: 100%;
    padding: 0.4rem 0.7rem 0.55rem;
    border-radius: 0.75rem;
    box-shadow: none;
  }

  .result h2 { font-size: 1.25rem; text-align: left; }
  .result [role="status"] { text-align: right; }
  .result :is(ul, .remark, footer) { grid-column: 1 / -1; justify-content: space-between; margin: 0; }
  .result .remark { text-align: left; }
  .result li { display: flex; align-items: center; margin: 0; }
  .result li span { display: flex; }
  .result li :global(svg) { width: 1.2rem; height: 1.2rem; }
  .result button { flex-grow: 1; }

  /* A ring back is a fourth choice, which has to fit in the room of three. */
  .offers-ring-back footer { gap: 0.3rem; }
  .offers-ring-back footer button { padding-inline: 0.35rem; }
  .offers-ring-back footer :global(svg) { display: none; }
}
