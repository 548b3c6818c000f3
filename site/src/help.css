.help { width: min(46rem, 100vw - 2rem); max-width: none }

.parts { display: flex; gap: 32px }
.parts > :global(dl) { flex: 0 0 14rem }

ol { display: grid; align-content: start; gap: 12px; margin: 0; padding-inline-start: 1.3em }
b { color: var(--amber) }
