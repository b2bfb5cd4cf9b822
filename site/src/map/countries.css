path { fill: none; stroke-linejoin: round; stroke-linecap: round; }

.land { fill: var(--wash); }
.of-aldory .bands { clip-path: url(#land-of-aldory); }
.of-brevia .bands { clip-path: url(#land-of-brevia); }
.band { stroke: var(--band); stroke-width: 14; }
.band.faint { stroke-width: 28; stroke-opacity: 0.35; }
.neck { fill: var(--band); }
.border { stroke: var(--ink); stroke-width: 3; }
