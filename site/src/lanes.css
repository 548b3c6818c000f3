.lanes {
  --names: 14em;
  position: relative;
  display: grid;
  gap: 2px;
  padding-top: 22px;
  font-size: 0.8rem;
  font-variant-numeric: tabular-nums;
  user-select: none;
}

.lane {
  display: grid;
  grid-template-columns: var(--names) minmax(0, 1fr);
  align-items: center;
}

.name {
  z-index: 1;
  display: flex;
  justify-self: start;
  gap: 8px;
  background: var(--panel);
  color: var(--muted-foreground);
  white-space: nowrap;
}

.name b { color: var(--color) }

.track {
  position: relative;
  height: 22px;
  border-radius: 3px;
  background: linear-gradient(90deg, #ffffff14 1px, transparent 0) 0 0 / 10% 100%, #151210;
  cursor: ew-resize;
  touch-action: pan-y;
}

.ruler .track { display: flex; height: 18px; background-color: transparent }
.ruler .track span { flex: 1; padding-left: 4px; color: var(--muted-foreground); font-size: 0.7rem }

.flight {
  position: absolute;
  inset: 3px 0;
  border-left: 3px solid var(--color);
  background: color-mix(in srgb, var(--color) 14%, transparent);
}

.mark, .cue {
  position: absolute;
  top: 50%;
  display: grid;
  place-content: center;
  width: var(--size);
  height: var(--size);
  border-radius: 50%;
  background: var(--color);
  color: var(--panel);
  translate: -50% -50%;
}

.mark { --size: 9px; cursor: pointer }
.mark:hover { scale: 1.3 }
.mark-added { z-index: 1; border: 1.5px solid white; border-radius: 1px; rotate: 45deg }
.mark-spoiled { background: none; color: var(--muted-foreground) }

.feeding:not(.mark-spoiled) {
  --size: 20px;
  z-index: 2;
  border-radius: 50%;
  background: var(--fed);
  rotate: none;
}

.cue {
  --size: 20px;
  z-index: 1;
  outline: 1.5px dashed var(--color);
  outline-offset: 1px;
  font-weight: 700;
}

.lane-gate { --color: #8fc7d1 }
.lane-fountain { --color: #4db4dc }
.lane-pigeon { --color: #b4bdd2 }

.stretch {
  position: absolute;
  inset-block: 2px;
  min-width: 3px;
  border-radius: 2px;
  background: var(--color);
}

.stretch-open { background: color-mix(in srgb, var(--color) 22%, transparent) }
.stretch-fed { --color: var(--fed) }

.stretch-startled {
  --color: #ff9b57;
  background: repeating-linear-gradient(120deg, var(--color) 0 3px, #5c3014 3px 6px);
}

.stretch svg { display: block; width: 100%; height: 100%; fill: var(--color) }

.outline { border: 1px dashed var(--color); background: none }
.outline.stretch-startled { border-style: dotted }
.outline svg { fill: none; stroke: var(--color); opacity: 0.6 }
.outline polygon { vector-effect: non-scaling-stroke }

/* The outlines go below the bars, so that neither hides the other or its tooltip. */
.two-rows .stretch { inset-block: 1px 42% }
.two-rows .outline { inset-block: 62% 0 }

.overlay { position: absolute; inset: 0 0 0 var(--names); pointer-events: none }
.flag, .playhead { position: absolute; bottom: 0; width: 2px; margin-left: -1px }
.playhead { top: 22px; background: #ffffffcc }
.flag { top: 0; background: var(--amber) }

.flag span {
  position: absolute;
  left: 0;
  padding: 0 8px;
  border-radius: 0 4px 4px 0;
  background: var(--amber);
  color: var(--panel);
  font-weight: 700;
  white-space: nowrap;
}

.flag.late span { inset: 0 0 auto auto; border-radius: 4px 0 0 4px }

/* Below the picture there's only so much room, so the lanes of a long tape get thinner. */
@media (width >= 980px) {
  .lanes { display: flex; flex-direction: column; gap: 1px; max-height: 19.5em; line-height: 1.15 }
  .lane { flex: 0 1 22px }
  .lane:not(.ruler) .track { height: auto; align-self: stretch }
  .ruler { flex: none; line-height: 18px }
  .lane-gate, .lane-fountain, .lane-pigeon { min-height: 19px }
}

@media (width < 640px) {
  .lanes { --names: 0px }
  .lane { grid-template-columns: minmax(0, 1fr) }
  .flag span { padding-inline: 4px; font-size: 0.65rem }
}

/* A contrast theme takes backgrounds away, and most of this is drawn with them. So it's drawn in
   the theme's own colors instead, and shapes tell apart what hues otherwise do. */
@media (forced-colors: active) {
  .track, .stretch, .overlay {
    forced-color-adjust: none;
    --color: CanvasText;
    --fed: CanvasText;
    --muted-foreground: CanvasText;
    --panel: Canvas;
    --amber: LinkText;
    /* This shows against the page, and both poles show against it. */
    --halftone: color-mix(in srgb, CanvasText, Canvas);
  }

  .track { background: linear-gradient(90deg, var(--halftone) 1px, transparent 0) 0 0 / 10% 100% }

  .mark-added, .feeding.mark-added {
    border: 2px solid CanvasText;
    background: Canvas;
    color: CanvasText;
  }

  .mark-added:not(.feeding) { --size: 11px }

  .stretch:not(.outline) { background: var(--halftone) }
  .stretch-open:not(.outline) { border-bottom: 1px solid var(--halftone); background: none }
  .stretch:not(.outline) svg { fill: var(--halftone) }
  .outline svg { opacity: 1 }

  .stretch-startled:not(.outline) {
    background: repeating-linear-gradient(120deg, CanvasText 0 3px, Canvas 3px 6px);
  }

  .flag { width: 4px; margin-left: -2px }
  .playhead { outline: 1px solid Canvas; background: CanvasText }
}
