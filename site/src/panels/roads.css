ul { margin: 0 -0.5rem; padding: 0; list-style: none; }
button { display: grid; grid-template-columns: 1fr auto; gap: 0.35rem; padding: 0.6rem 0.5rem; }
.strip { display: flex; grid-column: 1 / -1; gap: 2px; height: 0.6rem; overflow: hidden; border-radius: 0.3rem; }
.strip span { background: var(--band); }
