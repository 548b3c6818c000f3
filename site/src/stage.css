.stage {
  position: relative;
  aspect-ratio: 16 / 9;
}

canvas {
  position: absolute;
  inset: 0;
  width: 100%;
  height: 100%;
}

#courtyard { cursor: crosshair; touch-action: none }
