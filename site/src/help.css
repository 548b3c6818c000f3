.help { width: min(46rem, 100vw - 2rem); max-width: none }

.parts { display: flex; gap: 32px; margin-top: 14px }
.parts > :global(dl) { flex: 0 0 14rem }

ol { display: grid; align-content: start; gap: 22px; margin: 6px 0 0; padding-inline-start: 1.3em }
b { color: var(--amber) }
