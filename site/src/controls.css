.controls {
  display: grid;
  align-content: start;
  gap: 6px;
  padding: 12px 14px 14px;
}

h2 { display: flex; align-items: center; gap: 8px; min-height: 24px }

.ball {
  display: grid;
  place-items: center;
  width: 24px;
  height: 24px;
  border-radius: 50%;
  background: var(--ball);
  color: var(--panel);
  font: 700 0.9rem var(--font-sans);
}

.dials { position: relative; display: grid; gap: 6px }
.full .dial { visibility: hidden }
.full p { position: absolute; inset: 0; margin: 0 }

.dial {
  display: grid;
  grid-template-columns: 4em auto minmax(0, 1fr) auto 3.2em;
  align-items: center;
  gap: 2px;
}

input { width: 100% }

.reading { font-weight: 600; font-variant-numeric: tabular-nums; text-align: end }

.buttons { display: flex; flex-wrap: wrap; gap: 8px; margin-top: 4px }
.buttons .primary { flex: 1 }
