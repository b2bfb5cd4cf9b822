.folder {
  display: flex;
  flex: 1;
  flex-direction: column;
  min-height: 0;
  border: 1px solid var(--rule);
  border-radius: var(--radius);
  background: var(--leaf);
}
.folder :global([role="tablist"]) { flex: none; padding-inline: 0.9rem; }

.paper { display: flex; flex: 1; flex-direction: column; gap: 0.75rem; margin: 0; padding: 0.9rem; overflow-y: auto; }
.paper > :global(*) { flex: none; }
.paper :global(p) { margin: 0; }
.paper :global(h3) { margin: 0; font: 700 1.05rem var(--font-heading); }
.paper :global(.advice) { padding: 0.6rem 0.75rem; border-radius: var(--radius); background: var(--highlight); }
