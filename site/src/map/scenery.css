path { fill: none; stroke-linejoin: round; }

.frame rect { fill: none; stroke: var(--ink); stroke-width: 2.5; }
.frame text { font-size: 15px; fill: #6d6150; text-anchor: middle; dominant-baseline: central; }
.grid { stroke: var(--ink); stroke-opacity: 0.1; }

.river-banks { stroke: #5d93b5; stroke-width: 11; }
.river { stroke: #b5d9ec; stroke-width: 8; }
.woods { fill: #4f7446; fill-opacity: 0.5; }
.hills { stroke: #75623f; stroke-opacity: 0.6; stroke-width: 1.6; stroke-linecap: round; }
.farms { fill: #f7d774; stroke: #6b4e1e; stroke-width: 1.5; }
.furrows { stroke: #6b4e1e; stroke-opacity: 0.55; stroke-width: 1.4; }
.road-sides { stroke: #7b6647; stroke-width: 7.5; }
.road { stroke: #fffaf0; stroke-width: 4.5; }

.village circle { fill: var(--paper); stroke: var(--ink); stroke-width: 2; }
.village .core { fill: var(--ink); stroke: none; }
.village text {
  font-size: 19px;
  font-style: italic;
  text-anchor: middle;
  fill: var(--ink);
  stroke: var(--paper);
  stroke-width: 5;
  stroke-opacity: 0.9;
  stroke-linejoin: round;
  paint-order: stroke;
}
.town text { font-size: 21px; font-style: normal; font-weight: 700; }
.village .east { text-anchor: start; }
.village .west { text-anchor: end; }
.leader { stroke: var(--ink); stroke-width: 1.5; }
