.treaty { width: min(50rem, 100% - 1rem); max-width: none; padding: 0; background: var(--paper); color: var(--ink); }

.actions {
  position: sticky;
  top: 0;
  z-index: 1;
  display: flex;
  justify-content: end;
  padding: 0.5rem;
  border-bottom: 1px solid var(--rule);
  background: var(--paper);
}

article { margin: 0; padding: 1rem clamp(1rem, 5vw, 3rem) 2.5rem; font: 1.08rem/1.45 var(--font-heading); }
h2 { margin: 0; font: 700 2rem/1.15 var(--font-heading); text-align: center; }
h3 { margin: 1.4rem 0 0.3rem; font: small-caps 700 1.2rem var(--font-heading); break-after: avoid; }
.preamble { max-width: 36rem; margin: 0.75rem auto 1rem; font-style: italic; text-align: center; }
.clause { max-width: none; margin: 0.2rem 0; }

.seals { display: flex; justify-content: center; gap: 2rem; margin-bottom: 1rem; }
.seal {
  display: grid;
  place-items: center;
  width: 4.5rem;
  height: 4.5rem;
  border-radius: 48% 52% 46% 54% / 53% 47% 55% 45%;
  outline: 2px solid #ffffff55;
  outline-offset: -0.55rem;
  background: var(--deep);
  box-shadow: inset 0 -3px 6px #0005, inset 0 3px 5px #fff4, 0 2px 5px #0005;
  color: var(--wash);
  rotate: -8deg;
  print-color-adjust: exact;
}
.seal :global(svg) { width: 2rem; height: 2rem; }

@media screen and (prefers-reduced-motion: no-preference) {
  .seal { animation: stamp 0.35s 0.3s ease-in backwards; }
  .seal + .seal { animation-delay: 0.7s; }
}
@keyframes stamp { from { opacity: 0; scale: 2.5; } }

@media print {
  .actions { display: none; }
}
