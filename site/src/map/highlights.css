.spotlight.area { fill: var(--gold); fill-opacity: 0.7; }
.spotlight.line { fill: none; stroke: var(--gold); stroke-width: 20; stroke-linecap: round; stroke-linejoin: round; }

.post circle { fill: #55606b; stroke: white; stroke-width: 1.5; }
.post.repeated circle { fill: #c62828; }
.post path { stroke: white; stroke-width: 2.6; }
