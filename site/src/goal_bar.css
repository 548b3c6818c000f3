.bar {
  display: flex;
  flex-wrap: wrap;
  align-items: center;
  gap: 2px 12px;
  min-height: 40px;
  padding: 5px 8px 5px 14px;
  transition: background-color 0.4s;
}

.goal { flex: 1 1 12em; margin: 0 }

.fed { background: #1f4a31 }
.fed b { color: var(--fed) }
