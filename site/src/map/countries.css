path:where(:not(.ceded)) { fill: none; stroke-linejoin: round; stroke-linecap: round; }

.land { fill: var(--wash); }
.band { stroke: var(--band); stroke-width: 14; }
.band.faint { stroke-width: 28; stroke-opacity: 0.35; }
.neck { fill: var(--band); }
.border { stroke: var(--ink); stroke-width: 3; }

.old-border { stroke: var(--ink); stroke-opacity: 0.55; stroke-width: 2.5; stroke-dasharray: 0.1 6.5; }
.stripe { stroke: var(--band); stroke-opacity: 0.8; stroke-width: 2; }

.country-name {
  fill: var(--deep);
  fill-opacity: 0.7;
  font-size: 31px;
  letter-spacing: 11px;
  text-anchor: middle;
  text-transform: uppercase;
  dominant-baseline: central;
}
