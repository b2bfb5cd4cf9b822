.caption { display: flex; align-items: center; height: 2.1rem; padding-inline: 0.6rem 6.8rem; font-size: 0.8rem; line-height: 1.2; }
.caption p { max-width: none; margin: 0; }

.legend, .key { display: flex; flex-wrap: wrap; gap: 0 0.9em; print-color-adjust: exact; }
.key { justify-content: center; margin-top: 0.25rem; color: inherit; font-size: 0.95rem; }
.key .swatch { border-width: 1px; }
:is(.legend, .key) > span { display: flex; align-items: center; gap: 0.3em; }
i { width: 0.8em; height: 0.8em; }
.stone { width: 0.55em; height: 0.55em; border: 1.5px solid; border-radius: 50%; background: white; }
.barrier { border-radius: 50%; background: linear-gradient(white, white) center / 60% 2px no-repeat #55606b; }
.barrier.repeated { background-color: #c62828; }
.dots { width: 1.1em; height: 0; border-top: 2px dotted; }
.stripes { background: repeating-linear-gradient(-45deg, var(--band) 0 2px, transparent 2px 4px); }

@media (max-width: 42rem) {
  .caption { font-size: 0.72rem; }
  .caption .legend { column-gap: 0.6em; }
}
