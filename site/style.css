@import "stet/look";

@palette { color: #f2b24c; gray: warm }

:root {
  --font-heading: "Iowan Old Style", "Palatino Linotype", Georgia, serif;
  --panel: #25211f;
  --fed: #8fe3a8;
  /* src/colors.stet has these two again, for the picture. */
  --amber: #ffc65c;
  --followed: #6fe0ff;
}

.game {
  display: grid;
  grid-template-columns: minmax(0, 1fr);
  gap: 10px;
  /* The picture is as large as it can be with a full tape's lanes still in view below it. */
  max-width: clamp(1000px, (100dvh - 424px) * 16 / 9 + 414px, 1800px);
  margin: auto;
  padding: 10px 16px;
}

h1 { margin: 0; font-size: 1.5rem }
h2 { margin: 0; font-size: 1.15rem }

.masthead { display: grid; grid-template-columns: minmax(0, 1fr); align-content: start; gap: 10px }

.masthead > header {
  display: flex;
  flex-wrap: wrap;
  align-items: center;
  gap: 4px 20px;
  min-width: 0;
}

.masthead > header [role="tablist"] { flex-wrap: wrap; row-gap: 0; margin-inline-end: auto; border: 0 }

.deck {
  display: grid;
  grid-template:
    "screen controls" auto
    "screen lists" 1fr
    "timeline lists" auto / minmax(0, 1fr) 370px;
  gap: 12px;
  margin: 0;
  padding: 0;
}

.deck section { min-width: 0; border-radius: 12px; background: var(--panel) }

.screen { grid-area: screen; overflow: hidden }
.controls { grid-area: controls }
.timeline { grid-area: timeline }

/* The lists share the room beside the picture and the timeline, and never stretch those. */
.lists {
  grid-area: lists;
  display: flex;
  flex-direction: column;
  gap: 12px;
  min-height: 320px;
  contain: size;
}

.award { display: flex; color: var(--fed) }
.award.star svg { color: var(--amber); fill: var(--amber) }

@media (width < 980px) {
  .game { padding-inline: 8px }
  .deck { grid-template: "screen" "controls" "timeline" "lists" / minmax(0, 1fr) }
  .lists { contain: none }
}

/* Each award goes above its name, so the six tabs still fit in one row. */
@media (width < 520px) {
  .masthead [role="tab"] { position: relative }
  .award { position: absolute; inset: 0 0 auto; justify-content: center }
  .award svg { width: 13px; height: 13px }
}

@media (width < 360px) {
  .masthead > header [role="tablist"] { column-gap: 14px }
}

@media (forced-colors: active) {
  .award, .award.star svg { color: inherit }
  .award.star svg { fill: currentColor }
}
