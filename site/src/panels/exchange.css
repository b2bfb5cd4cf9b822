.passing { margin-inline: -0.2rem; padding: 0; }
.passing :global(table) { width: 100%; min-width: 0; }
.passing :global(:is(th, td)) { padding-inline: 0.2rem; white-space: normal; }
.passing :global(td:first-child) { white-space: nowrap; }

.share { display: grid; justify-items: end; color: var(--deep); font-weight: 700; }
.bar { height: 4px; margin-bottom: -4px; border-radius: 2px; background: var(--band); transition: width 0.2s; }

.outcomes { display: grid; gap: 0.6rem; }
.outcome { padding-inline-start: 0.75rem; border-inline-start: 3px solid var(--band); }
h3 { display: flex; align-items: center; gap: 0.4rem; color: var(--deep); }
dl { display: grid; grid-template-columns: auto 1fr; align-items: baseline; gap: 0; margin: 0.2rem 0; }
dd { margin: 0; text-align: end; font-variant-numeric: tabular-nums; }
