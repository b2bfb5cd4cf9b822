h2 { font: 700 1.4rem var(--font-heading); }
p { color: inherit; }
