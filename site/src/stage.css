.stage {
  position: relative;
  aspect-ratio: 16 / 9;
  overflow: hidden;
  border-radius: 12px;
}

canvas {
  position: absolute;
  inset: 0;
  width: 100%;
  height: 100%;
}
