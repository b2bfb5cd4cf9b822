.piece { display: grid; grid-template-columns: auto 1fr; align-items: center; gap: 0 0.45rem; padding-block: 0.2rem; line-height: 1.25; }
.piece small { grid-column: 2; color: var(--muted-foreground); white-space: normal; }
.nest :global([role="treeitem"]) { height: auto; }

/* A narrow list indents by less than the tree's 1rem, so that the deepest name has room to wrap. */
.nest :global([role="treeitem"] > :first-child) { margin-inline-start: calc(var(--depth) * min(0rem, 4% - 1rem)); }
