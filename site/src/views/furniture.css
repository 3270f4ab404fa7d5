.shadows { fill: #000; opacity: 0.3; }
.wall { fill: #dccfb2; }
.piece { stroke: var(--ink); stroke-width: 3; stroke-linejoin: round; }
.fine { stroke-width: 1.5; }
.cushion { fill: #fff; fill-opacity: 0.2; }

.teal { fill: #2f8a86; }
.mustard { fill: #e2a93b; }
.blue { fill: #5b86b5; }
.mint { fill: #8fcab4; }
.linen { fill: #fffaf0; }
.walnut { fill: #8d5a3b; }
.ebony { fill: #17161c; }
.water { fill: #b5dfea; }
.leaf { fill: #559a5b; stroke-width: 2; }

.book { fill: #f2e6c9; stroke: none; }
.book-1 { fill: #6fb0a5; }
.book-2 { fill: #e2a93b; }
.book-4 { fill: #39506e; }
