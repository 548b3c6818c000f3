.notice {
  position: fixed;
  inset: auto 16px 16px;
  z-index: 3;
  display: flex;
  align-items: center;
  gap: 14px;
  width: fit-content;
  margin-inline: auto;
  padding: 9px 15px;
  /* A contrast theme takes the background away, and shows this instead. */
  border: 1px solid transparent;
  border-radius: 10px;
  background: var(--foreground);
  color: var(--background);
}

p { margin: 0 }
button { flex: none; min-height: 24px; color: inherit; text-decoration: underline }
