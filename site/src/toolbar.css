.toolbar { display: flex; flex-wrap: wrap; align-items: center; gap: 0.25rem 0.75rem; }
.tools { display: flex; flex-wrap: wrap; gap: 0.25rem; }
.tools button { gap: 0.3rem; padding-inline: 0.45rem; border: 1px solid var(--rule); background: var(--leaf); }
.tools button[aria-pressed="true"] { background: var(--foreground); color: var(--background); }
.width { margin: 0; white-space: nowrap; }
.history { display: flex; margin-inline-start: auto; }

@media (max-width: 42rem) {
  .tools { flex: 1 0 100%; flex-wrap: nowrap; }
  .tools button { flex: 1; flex-direction: column; gap: 0.15rem; height: auto; padding: 0.35rem 0; font-size: 0.78rem; }
  .swatch { font-size: 1rem; }
}
