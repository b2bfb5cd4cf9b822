.desk { display: flex; flex-direction: column; min-height: 100dvh; }

.masthead {
  display: flex;
  flex-wrap: wrap;
  align-items: center;
  gap: 0.5rem 1rem;
  padding: 0.5rem 1rem;
  border-bottom: 3px double var(--border);
}
h1 { margin: 0; font-size: 1.45rem; }
nav { display: flex; flex-wrap: wrap; gap: 0.15rem; font: 1rem var(--font-heading); }
nav a { padding: 0.35rem 0.6rem; border-radius: var(--radius); color: var(--muted-foreground); text-decoration: none; }
nav a:hover { color: var(--foreground); }
nav a[aria-current="true"] { background: var(--leaf); box-shadow: 0 0 0 1px var(--rule); color: var(--foreground); }

main { display: grid; grid-template-columns: minmax(0, 1fr); gap: 1rem; padding: 0.75rem 1rem; }
.chart, .papers { display: flex; flex-direction: column; gap: 0.6rem; min-width: 0; }
.sheet { background: var(--paper); box-shadow: 0 1px 4px #3d2b0f40; color: var(--ink); }
h2 { margin: 0; font: 700 1.4rem var(--font-heading); }
hgroup p { margin: 0; font: italic 0.95rem/1.3 var(--font-heading); }

/* Where a layout limits the map's height, the sheet has margins at its sides. */
.sheet { padding-inline: max(0px, (100% - var(--tallest-map, 100vw) * 1340 / 940) / 2); }

/* The zoom buttons sit beside the caption, where they cover no cells. */
.sheet :global(.zoomable) { overflow: visible; }
.sheet :global(.zoomable-buttons) { inset: 100% 0.3rem auto auto; }
.sheet :global(.zoomable-buttons button) { width: 1.9rem; height: 1.9rem; min-width: 0; min-height: 0; background: none; }

.accord {
  display: flex;
  flex-wrap: wrap;
  align-items: center;
  justify-content: space-between;
  gap: 0.5rem;
  max-width: none;
  margin: 0;
  padding: 0.5rem 0.5rem 0.5rem 0.9rem;
  border: 1px solid var(--met-rule);
  border-radius: var(--radius);
  background: var(--met);
}
.accord b { font: 700 1.15rem var(--font-heading); }

/* On a wide screen the map stays in view, as large as fits, and only the papers scroll. */
@media screen and (min-width: 62rem) and (min-height: 36rem) {
  .desk { height: 100dvh; }
  main {
    --tallest-map: calc(100dvh - 14rem);
    flex: 1;
    min-height: 0;
    grid-template-columns: minmax(41rem, calc(var(--tallest-map) * 1340 / 940)) minmax(19rem, 25rem);
    grid-template-rows: minmax(0, 1fr);
    justify-content: center;
  }
}

@media (max-width: 42rem) {
  .masthead { gap: 0.25rem; padding-inline: 0.5rem; --gap: 0.1rem; }
  h1 { font-size: 1.3rem; }
  nav { order: 1; justify-content: space-between; width: 100%; gap: 0; font-size: 0.85rem; }
  nav a { padding-inline: 0.35rem; }
  main { gap: 0.6rem; padding: 0.5rem; }
}

/* On a phone or a tablet the page scrolls under the map, so that what's picked in the papers can be
   seen. The map leaves room for them, and they're always just that tall. So it can't hide them, and
   the page never shrinks far enough to move the map under a press. */
@media screen and (width < 62rem) and (min-height: 40rem) {
  main {
    --tallest-map: calc(100dvh - 21rem);
    --room-for-papers: calc(100dvh - min(100vw * 940 / 1340, var(--tallest-map)) - 3.5rem);
    display: flex;
    flex-direction: column;
    gap: 0.6rem;
  }
  .chart { display: contents; }
  .sheet { position: sticky; top: 0; z-index: 5; }
}

@media screen and (max-width: 30rem) and (min-height: 40rem) {
  .sheet { margin-inline: -0.5rem; }
}

@media print {
  .desk:has(:global(dialog[open])) > :is(header, main) { display: none; }
}
