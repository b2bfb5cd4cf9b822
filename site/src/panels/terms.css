.terms { display: grid; grid-template-columns: repeat(7, auto); gap: 0.25rem; margin: 0; padding: 0; list-style: none; }
li { display: grid; margin: 0; }

.term {
  display: grid;
  grid-template-columns: 1fr;
  gap: 0;
  padding: 0.3rem;
  border: 1px solid var(--rule);
  border-radius: var(--radius);
  background: var(--leaf);
  line-height: 1.25;
  text-align: start;
  transition: background 0.3s;
}
.term:hover { border-color: var(--foreground); }
small { font-size: 0.75rem; }
b { font: 700 1rem/1.4 var(--font-heading); }
.aim { display: flex; align-items: center; gap: 0.15rem; color: light-dark(#96500c, #e8b065); }

.met { border-color: var(--met-rule); background: var(--met); }
.met .aim { color: light-dark(#38631a, #abd486); }

@media (max-width: 42rem) {
  .terms { grid-template-columns: repeat(6, minmax(0, 1fr)); }
  li { grid-column: span 3; }
  li:nth-child(-n + 3) { grid-column: span 2; }
}
