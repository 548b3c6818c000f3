.help { width: min(46rem, 100vw - 2rem); max-width: none }

/* Only the words scroll, or else a phone would open at Close, past the first steps. */
.help[open] { display: flex; flex-direction: column }

.parts { display: flex; gap: 32px; margin-top: 14px; overflow-y: auto }
.parts > :global(dl) { flex: 0 0 14rem }

ol { display: grid; align-content: start; gap: 12px; margin: 6px 0 0; padding-inline-start: 1.3em }
b { color: var(--amber) }
