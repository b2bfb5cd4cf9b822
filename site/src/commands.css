h2 { font: 700 1.4rem var(--font-heading); outline: none; }
p { color: inherit; }
