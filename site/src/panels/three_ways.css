.three-ways { margin-inline: -0.6rem; padding: 0; }
.three-ways :global(table) { width: 100%; min-width: 0; }
.three-ways :global(:is(th, td)) { height: auto; padding: 0.15rem; font-size: 0.75rem; line-height: 1.2; white-space: normal; }

/* With ticked has room for any figure. If a tick rewrapped the terms, a scrolled tab would move. */
.three-ways :global(:is(th, td):nth-child(3)) { width: 5.5rem; min-width: 5.5rem; white-space: nowrap; }

.standing { position: relative; display: inline-flex; align-items: center; gap: 0.1rem; color: light-dark(#38631a, #abd486); }
.standing :global(svg) { flex: none; width: 1em; height: 1em; }
.unmet { color: light-dark(#96500c, #e8b065); font-weight: 700; }
