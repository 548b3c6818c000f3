.stage {
  position: relative;
  aspect-ratio: 16 / 9;
  /* A swipe on the picture throws, so it never fills the window, and a finger can still scroll. */
  max-width: calc((100svh - 64px) * 16 / 9);
  margin-inline: auto;
}

canvas {
  position: absolute;
  inset: 0;
  width: 100%;
  height: 100%;
}

#courtyard { cursor: crosshair; touch-action: pinch-zoom }
