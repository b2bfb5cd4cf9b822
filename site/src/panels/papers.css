.folder {
  display: flex;
  flex: 1 1 auto;
  flex-direction: column;
  height: var(--room-for-papers, auto);
  min-height: 0;
  border: 1px solid var(--rule);
  border-radius: var(--radius);
  background: var(--leaf);
}
.folder :global([role="tablist"]) { flex: none; gap: 0; padding-inline: 0.5rem; }
.folder :global([role="tab"]) { flex: 1 1 auto; max-width: 6rem; margin: 0; padding-inline: 0.2rem; }

.paper { display: flex; flex: 1; flex-direction: column; gap: 0.75rem; margin: 0; padding: 0.9rem; overflow-y: auto; }
.paper > :global(*) { flex: none; }
.paper :global(p) { margin: 0; }
.paper :global(h3) { margin: 0; font: 700 1.05rem var(--font-heading); }
.paper :global(.advice) { padding: 0.6rem 0.75rem; border-radius: var(--radius); background: var(--highlight); }

/* A choice is a row that can be picked, to show it on the map. */
.paper :global(.choice) { width: 100%; border-radius: var(--radius); text-align: start; white-space: normal; }
.paper :global(.choice:hover) { background: color-mix(in srgb, var(--highlight) 45%, transparent); }
.paper :global(.choice[aria-pressed="true"]) { background: var(--highlight); }
