.bar {
  display: grid;
  grid-template-columns: minmax(0, 1fr);
  align-items: center;
  min-height: 40px;
  padding: 5px 8px 5px 14px;
  transition: background-color 0.4s;
}

.bar > div { grid-area: 1 / 1; display: flex; flex-wrap: wrap; align-items: center; gap: 2px 12px }
.unseen { visibility: hidden }

.goal { flex: 1 1 12em; margin: 0 }

.fed { background: #1f4a31 }
.fed b { color: var(--fed) }
