.changes { display: flex; flex-direction: column; min-height: 0; padding-block: 12px 8px }

h2 { padding: 0 14px 4px }
p { margin: 0; padding: 0 14px 4px; font-size: 0.8rem }

ol {
  margin: 0;
  padding: 0;
  overflow-y: auto;
  list-style: none;
  font-size: 0.8rem;
  font-variant-numeric: tabular-nums;
}

li { padding: 2px 14px }
