.toolbar { display: flex; flex-wrap: wrap; align-items: center; gap: 0.25rem 0.75rem; }
.tools { display: flex; flex-wrap: wrap; gap: 0.25rem; }
.tools button { padding-inline: 0.6rem; border: 1px solid var(--rule); background: var(--leaf); }
.tools button[aria-pressed="true"] { background: var(--foreground); color: var(--background); }
.width { margin: 0; white-space: nowrap; }
.history { display: flex; margin-inline-start: auto; }
