/* Its rows scroll, and so don't stretch the page. */
.contacts {
  display: flex;
  flex-direction: column;
  flex: 1;
  min-height: 170px;
  overflow: hidden;
  contain: size;
}

header { display: flex; flex-wrap: wrap; align-items: baseline; gap: 0 10px; padding: 12px 14px 6px }
h2 { margin-inline-end: auto }

.tally { color: var(--muted-foreground); font-size: 0.75rem }

/* These share a line, since a long list of lines leaves no room for a second. */
.filters { display: flex; flex-wrap: wrap; align-items: baseline; gap: 0 12px; padding: 0 14px }
.filters p { margin: 0; font-size: 0.8rem }

.showing { display: flex; flex: auto; justify-content: space-between; gap: 12px }
.showing span { color: var(--followed) }

.rows { min-height: 0; margin: 0; border: 0; border-radius: 0; --row-background: var(--panel) }
.rows :global(table) { font-size: 0.8rem; font-variant-numeric: tabular-nums }
.rows :global(:is(th, td)) { padding-inline: 6px }
.rows :global(td) { height: auto; padding-block: 4px }
.rows :global(tr:has(.first-departure)) { --row-background: #4a3a1e }

/* A long list of lines leaves little room for saying that the chosen thing has no contacts. */
.filters:has(p) ~ .rows :global(.table-message) { padding-block: 12px }
.filters:has(p) ~ .rows :global(.table-icon) { display: none }

.first-departure { color: var(--amber); font-weight: 700 }
.words-repeated { color: var(--muted-foreground) }
.words-spoiled { color: var(--muted-foreground); text-decoration: line-through }

@media (width < 980px) {
  .contacts { min-height: 320px }
}
