.introduction { display: flex; flex-direction: row; max-width: none; flex-wrap: wrap; gap: 0.75rem 1.25rem; align-items: center; }
.introduction > div { flex: 1 1 20rem; display: grid; gap: 0.2rem; }
.introduction h2 { font-size: 1.3rem; }
.introduction button { min-height: 3.25rem; padding-inline: 1.4rem; font-size: 1.1rem; font-weight: 700; }
.hint { color: var(--faint); }
.with-touch { display: none; }

@media (pointer: coarse) {
  .introduction button { flex-grow: 1; }
  .with-keys { display: none; }
  .with-touch { display: block; }
}

/* A show's number needs a row of its own, which takes the place of the hint. */
.booking { gap: 0.4rem 0.75rem; }
.booking > div { flex-basis: 100%; }
.booking .hint { display: none; }
.booking label { display: flex; align-items: center; gap: 0.5rem; white-space: nowrap; }
.booking input { width: 6.5rem; }
.booking button { min-height: 2.4rem; padding-inline: 0.9rem; font-size: 0.95rem; }
.refusal { color: #ff9c8c; font-weight: 700; }

.caption b { color: var(--amber); font-size: 0.75rem; letter-spacing: 0.14em; text-transform: uppercase; }

.caption p {
  font: italic clamp(1.15rem, 2.1vw, 1.7rem) / 1.3 var(--font-heading);
  text-shadow:
    0.3em 0.14em 1px rgb(255 110 80 / calc(var(--swell) * 0.7)),
    0.6em 0.28em 2px rgb(255 110 80 / calc(var(--swell) * 0.7 - 0.2)),
    0.9em 0.42em 3px rgb(255 110 80 / calc(var(--swell) * 0.7 - 0.35));
}

@media (min-width: 761px) and (min-height: 481px) {
  :global(.desk:has(.result)) .caption { min-width: 10rem; }
  :global(.desk:has(.result)) .caption p { font-size: 1.15rem; }
}
