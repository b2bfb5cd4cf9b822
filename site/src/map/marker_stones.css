circle { fill: white; stroke: var(--ink); stroke-width: 1.8; }
text { fill: var(--ink); font: 700 16px var(--font-sans); text-anchor: middle; dominant-baseline: central; }
.long { font-size: 13px; letter-spacing: -0.5px; }
