.spotlight.area { fill: var(--gold); fill-opacity: 0.7; }
