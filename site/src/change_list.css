.changes { display: flex; flex-direction: column; min-height: 0; padding-block: 12px 8px }

h2 { padding: 0 14px 4px }
p { margin: 0; padding: 0 14px 4px; font-size: 0.8rem }

ol {
  margin: 0;
  padding: 0;
  overflow-y: auto;
  list-style: none;
  font-size: 0.8rem;
  font-variant-numeric: tabular-nums;
}

button {
  display: block;
  width: 100%;
  padding: 2px 14px 2px 11px;
  border-inline-start: 3px solid transparent;
  border-radius: 0;
  outline-offset: -2px;
  text-align: start;
}

button:hover { background: #ffffff12 }

.time { color: var(--amber); text-decoration: underline; text-underline-offset: 2px }

button.in-chain { border-color: var(--followed); background: #1d3a48 }
button[aria-current="true"] { background: #25566d; font-weight: 700 }

@media (pointer: coarse) {
  button { padding-block: 8px }
}

/* A contrast theme takes the chain's background away, and would give every line its edge. */
@media (forced-colors: active) {
  button { border-inline-start-width: 1px; padding-inline-start: 13px }
  button.in-chain { border-inline-start: 9px solid Highlight; padding-inline-start: 5px }

  button[aria-current="true"] {
    forced-color-adjust: none;
    border-color: Highlight;
    background: Highlight;
    color: HighlightText;
  }

  .time { color: inherit }
}
