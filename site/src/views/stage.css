.plan { position: relative; aspect-ratio: 1500 / 950; user-select: none; touch-action: none; }
.plan > :global(*) { position: absolute; inset: 0; width: 100%; height: 100%; will-change: transform; }
