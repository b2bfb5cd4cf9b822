/* The list scrolls by itself, so that what's around it stays in reach however long it is. */
.tracts { max-height: 14rem; margin-inline: -0.6rem; padding: 0; scrollbar-width: thin; }
.tracts :global(table) { width: 100%; min-width: 0; font-size: 0.8rem; }
.tracts :global(:is(th, td)) { padding-inline: 0.2rem; }
.tracts :global(th) { width: auto; font-size: 0.75rem; }
.tracts :global(th.table-select) { width: 1.75rem; }
.tracts :global(th:nth-last-child(3)) { width: 2rem; }
.tracts :global(th:nth-last-child(2)) { width: 2.75rem; }
.tracts :global(th:last-child) { width: 4rem; }

/* Chromium would move a tap onto the tick in the middle of a box, which may be out of sight. */
.tracts :global(input::before), .tracts :global(input::after) { pointer-events: none; }

/* The grid's line of news takes no room until it has some. */
.tracts + :global([role="status"]:empty) { position: absolute; }

.tract { display: grid; justify-content: start; gap: 0; line-height: 1.2; white-space: normal; }
.tract small { color: var(--deep); font-size: 0.75rem; }
