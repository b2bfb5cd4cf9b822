.spotlight.area { fill: var(--gold); fill-opacity: 0.7; }
.spotlight.line { fill: none; stroke: var(--gold); stroke-width: 20; stroke-linecap: round; stroke-linejoin: round; }

.dot { fill: var(--deep); fill-opacity: 0.8; }
.check { fill: none; stroke: var(--deep); stroke-width: 7; stroke-linecap: round; stroke-linejoin: round; }
.check.halo { stroke: white; stroke-width: 12; }
.tract-outline { fill: none; stroke: #7b35c9; stroke-width: 7; stroke-linecap: round; }

.post circle { fill: #55606b; stroke: white; stroke-width: 1.5; }
.post.repeated circle { fill: #c62828; }
.post path { stroke: white; stroke-width: 2.6; }

.trodden { fill: none; stroke: var(--gold); stroke-width: 14; stroke-linecap: round; }
.spotlight.leg { stroke-width: 40; stroke-dasharray: 1 2; }
@media (prefers-reduced-motion: no-preference) {
  .leg { animation: stride 0.7s ease-in-out; }
}
@keyframes stride { from { stroke-dashoffset: 1; } }
