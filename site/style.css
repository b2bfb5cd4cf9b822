@import "stet/look";

@palette { color: #8a5a2b; gray: warm; buttons: ink }

:root {
  --font-heading: "Iowan Old Style", "Palatino Linotype", Palatino, Georgia, "Liberation Serif", serif;
  --radius: 6px;
  --leaf: light-dark(#fffcf4, #26221c);
  --rule: light-dark(#d9cdb2, #463e32);
  --background: var(--leaf);
  --border: var(--rule);
  --met: light-dark(#eaf3d8, #27331c);
  --met-rule: light-dark(#93b56c, #527238);
  --highlight: light-dark(#fbefc6, #453a1c);

  /* The map is ink on paper, even when the rest of the page is dark. */
  --paper: #fbf6e9;
  --ink: #2f2820;
  --gold: #ffc933;
}

body { background: light-dark(#f1ead9, #1c1915); }

/* Anything that belongs to a country takes its colors from one of these. */
.of-aldory { --wash: #f6dccb; --band: #e59a7d; --deep: light-dark(#a8432a, #f0a488); }
.of-brevia { --wash: #d3e6de; --band: #74b3a8; --deep: light-dark(#1b6a64, #84cabd); }

.swatch {
  display: inline-block;
  flex: none;
  width: 0.95em;
  height: 0.95em;
  border: 3px solid var(--band);
  border-radius: 2px;
  background: var(--wash);
}
