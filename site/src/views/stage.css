.plan { position: relative; aspect-ratio: 1500 / 950; user-select: none; touch-action: none; }
.plan > :global(*) { position: absolute; inset: 0; width: 100%; height: 100%; will-change: transform; }
.lights-out .furnishings { filter: brightness(0.4) saturate(0.55); }
.lights-out :global(:is(.door, .hinge, .sill)) { opacity: 0.4; }
.howl { background: radial-gradient(closest-side, transparent 55%, #ff2f5590 140%); clip-path: inset(4.4% 2.8%); pointer-events: none; }

/* This changes on every frame, so the shapes inside mustn't have to be styled again. */
@property --across { syntax: "<number>"; inherits: false; initial-value: 0; }

/* A phone shows part of the house, and follows her across it. */
@media (max-width: 560px) {
  .plan {
    width: min(160%, var(--widest-house));
    translate: clamp(100cqw - 100%, 50cqw - var(--across) * 100%, 0%);
  }
}
