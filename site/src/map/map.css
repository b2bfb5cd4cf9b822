svg {
  display: block;
  width: 100%;
  background: var(--paper);
  font-family: var(--font-heading);
  cursor: crosshair;
  touch-action: none;
  user-select: none;
}
svg:focus-visible { outline-offset: -3px; }
.pans { cursor: grab; }

/* Shapes come and go during a stroke, so the pointer has to be held by the map itself. */
svg :global(*) { pointer-events: none; }

.reach { fill: white; fill-opacity: 0.4; stroke: var(--ink); stroke-opacity: 0.5; stroke-width: 1.5; }
.cursor { fill: none; stroke: var(--ink); stroke-width: 3; stroke-dasharray: 10 20 10 0; }
