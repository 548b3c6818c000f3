#!/usr/bin/env node
// Reads the timeline's pixels in a light and a dark high-contrast theme. It goes by brightness alone,
// so nothing passes on its hue.
import assert from "node:assert/strict";
import { withPage } from "./support/chromium.mjs";

const faults = [];
const contrast = (a, b) => (Math.max(a, b) + 0.05) / (Math.min(a, b) + 0.05);

// The indexes of the pixels that differ between two pictures by WCAG's 3 to 1 for graphics.
const differences = (first, second) => [...first.keys()].filter((i) => contrast(first[i], second[i]) >= 3);

// The pixels of an area that an element makes a clear difference to.
async function inkOf(page, selector, area) {
  const setVisibility = (value) =>
    page.run((it, to) => void (document.querySelector(it).style.visibility = to), selector, value);
  const shown = await page.luminances(area);
  await setVisibility("hidden");
  const hidden = await page.luminances(area);
  await setVisibility("");
  return differences(shown, hidden);
}

async function checkHoist(page, expect) {
  for (const time of ["1.42 s", "1.57 s", "9.93 s"]) {
    const mark = `[aria-label="Ball 1"] .mark-repeated[aria-label^="${time}"]`;
    expect((await inkOf(page, mark, await page.box(mark))).length >= 30, `ball 1's mark at ${time} shows`);
  }

  for (const bar of [".lane-fountain .stretch", ".lane-pigeon .stretch"]) {
    const box = await page.box(bar);
    expect((await inkOf(page, bar, box)).length >= 0.8 * box.width * box.height, `${bar} shows`);
  }

  const { y, bottom } = await page.box(".playhead");
  for (const pole of [".flag", ".playhead"]) {
    const { x } = await page.box(pole);
    const ink = await inkOf(page, pole, { x, y: y + 1, width: 2, height: Math.floor(bottom - y) - 2 });
    const rows = new Set(ink.map((index) => Math.floor(index / 2)));

    // The flag's own mark may cover its pole.
    expect(rows.size >= bottom - y - 18, `${pole} shows all the way down`);
  }

  await page.click("The roll changes ball 2");
  const line = await page.box('.changes [aria-current="true"]');
  const time = await page.box('.changes [aria-current="true"] .time');
  for (const [name, x] of [["time", time.x], ["words", time.right + 4]]) {
    const pixels = await page.luminances({ x, y: line.y + 4, width: 35, height: line.height - 8 });
    expect(contrast(Math.min(...pixels), Math.max(...pixels)) >= 4.5, `the chosen line's ${name} can be read`);
  }

  // The chosen line is the fourth of five.
  const edges = [];
  for (let number = 1; number <= 5; number++) {
    const { x, y } = await page.box(`.changes li:nth-child(${number}) button`);
    edges.push(await page.luminances({ x, y: y + 5, width: 12, height: 10 }));
  }

  for (const edge of edges.slice(0, 4)) expect(differences(edge, edges[4]).length >= 40, "the chain stands out");
}

await withPage(async (page) => {
  for (const theme of ["light", "dark"]) {
    const expect = (isTrue, claim) => isTrue || faults.push(`${theme}: it isn't so that ${claim}`);
    await page.setContrastTheme(theme);
    await page.open(1280, 800);
    await page.click("Hoist");
    await page.addThrow(30, 45, 19);
    await page.addThrow(180, 24, 43);
    await page.addThrow(200, 54, 66);
    await page.setDial("Moment", 500);
    await checkHoist(page, expect);
  }
});

assert.deepEqual(faults, []);
