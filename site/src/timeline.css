.timeline { padding: 10px 14px 12px }

header {
  display: flex;
  flex-wrap: wrap;
  align-items: center;
  gap: 6px;
  margin-bottom: 4px;
}

h2 { margin-inline: 6px }

[role="timer"] { min-width: 3.2em; color: var(--muted-foreground); font-variant-numeric: tabular-nums }

.departure { margin: 0 0 0 auto; color: var(--muted-foreground) }
.departure button { color: var(--amber); text-align: start; white-space: normal }

/* A second row would push the last lane out of the window. */
@media (width >= 980px) {
  header { flex-wrap: nowrap }
  header > :not(.departure) { flex: none }
}
