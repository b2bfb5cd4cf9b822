header { display: flex; align-items: center; justify-content: space-between; gap: 0.5rem; }

/* The legs scroll by themselves, so that Pause stays in reach. */
div.passages { flex: 1 1 18rem; min-height: 0; margin: 0 -0.9rem -0.9rem; padding: 0 0.9rem 0.9rem; overflow-y: auto; contain: size; }

.passage { margin-top: 0.9rem; font: 1rem/1.35 var(--font-heading); }
.passage p { font-style: italic; }
ol { margin: 0.25rem 0; padding: 0 0 0 0.25rem; border-inline-start: 2px dotted var(--rule); list-style: none; }
li { margin: 0; scroll-margin-block: 2rem; }
li button { padding: 0.25rem 0.4rem; font: inherit; }
