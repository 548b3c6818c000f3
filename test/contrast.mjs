#!/usr/bin/env node
// Reads the timeline's pixels in a light and a dark high-contrast theme. It goes by brightness alone,
// so nothing passes on its hue.
import assert from "node:assert/strict";
import { withPage } from "./support/chromium.mjs";

const themes = ["light", "dark"];
const faults = [];
const contrast = (a, b) => (Math.max(a, b) + 0.05) / (Math.min(a, b) + 0.05);

// The indexes of the pixels that differ between two pictures by WCAG's 3 to 1 for graphics.
const differences = (first, second) => [...first.keys()].filter((i) => contrast(first[i], second[i]) >= 3);

// The pixels of an area that an element makes a clear difference to.
async function inkOf(page, selector, area) {
  const setVisibility = (value) =>
    page.run((it, to) => void (document.querySelector(it).style.visibility = to), selector, value);
  const shown = await page.luminances(area);
  await setVisibility("hidden");
  const hidden = await page.luminances(area);
  await setVisibility("");
  return differences(shown, hidden);
}

async function checkHoist(page, expect) {
  for (const time of ["1.42 s", "1.57 s", "9.93 s"]) {
    const mark = `[aria-label="Ball 1"] .mark-repeated[aria-label^="${time}"]`;
    expect((await inkOf(page, mark, await page.box(mark))).length >= 30, `ball 1's mark at ${time} shows`);
  }

  for (const bar of [".lane-fountain .stretch", ".lane-pigeon .stretch"]) {
    const box = await page.box(bar);
    expect((await inkOf(page, bar, box)).length >= 0.8 * box.width * box.height, `${bar} shows`);
  }

  const { y, bottom } = await page.box(".playhead");
  for (const pole of [".flag", ".playhead"]) {
    const { x } = await page.box(pole);
    const ink = await inkOf(page, pole, { x, y: y + 1, width: 2, height: Math.floor(bottom - y) - 2 });
    const rows = new Set(ink.map((index) => Math.floor(index / 2)));

    // The flag's own mark may cover its pole.
    expect(rows.size >= bottom - y - 18, `${pole} shows all the way down`);
  }

  await page.click("The roll changes ball 2");
  const line = await page.box('.changes [aria-current="true"]');
  const time = await page.box('.changes [aria-current="true"] .time');
  for (const [name, x] of [["time", time.x], ["words", time.right + 4]]) {
    const pixels = await page.luminances({ x, y: line.y + 4, width: 35, height: line.height - 8 });
    expect(contrast(Math.min(...pixels), Math.max(...pixels)) >= 4.5, `the chosen line's ${name} can be read`);
  }

  // The chosen line is the fourth of five.
  const edges = [];
  for (let number = 1; number <= 5; number++) {
    const { x, y } = await page.box(`.changes li:nth-child(${number}) button`);
    edges.push(await page.luminances({ x, y: y + 5, width: 12, height: 10 }));
  }

  for (const edge of edges.slice(0, 4)) expect(differences(edge, edges[4]).length >= 40, "the chain stands out");
}

// A picture of an area with nothing drawn but the matches of a selector.
async function only(page, selector, area) {
  await page.run((it) => {
    for (const element of document.querySelectorAll("main *")) {
      element.style.visibility = element.matches(it) ? "visible" : "hidden";
    }
  }, selector);
  const pixels = await page.luminances(area);
  await page.run(() => document.querySelectorAll("main *").forEach((element) => (element.style.visibility = "")));
  return pixels;
}

// Gives a selector for one of each kind of element in the lanes and the awards, whatever they are.
function kindsOfPart(page) {
  return page.run(() => {
    const kindOf = (it) => (it.matches("main") ? "" : `${kindOf(it.parentElement)} ${it.ariaSelected ? "tab:" + it.ariaSelected : it.tagName}.${it.classList}`);
    const kinds = new Map([...document.querySelectorAll(".lanes *, .award *")].map((it) => [kindOf(it), it]));
    return [...kinds].map(([kind, element], number) => {
      element.dataset.part = number;
      return { name: kind.split(".lanes").at(-1).trim(), selector: `[data-part="${number}"]` };
    });
  });
}

// The pictures of an element's place with and without its own paint, over its ancestors'.
async function withAndWithout(page, selector) {
  const { x, y, width, height } = await page.box(selector);
  const area = { x: x - 2, y: y - 2, width: width + 4, height: height + 4 };
  const ancestors = `:has(${selector})`;
  return [await only(page, `${ancestors}, ${selector}`, area), await only(page, ancestors, area)];
}

async function checkEveryPart(page, expect) {
  await page.setContrastTheme("none");
  const painted = [];
  for (const part of await kindsOfPart(page)) {
    const [shown, hidden] = await withAndWithout(page, part.selector);
    if (shown.some((pixel, i) => contrast(pixel, hidden[i]) > 1.05)) painted.push(part);
  }

  expect(painted.length >= 15, "the ordinary look's parts were found");
  for (const theme of themes) {
    await page.setContrastTheme(theme);
    for (const { name, selector } of painted) {
      expect(differences(...(await withAndWithout(page, selector))).length > 0, `${name} shows when ${theme}`);
    }
  }
}

// Compares a patch about the middle of each, drawn by itself.
async function checkUnlike(page, expect, selectors) {
  for (const theme of themes) {
    await page.setContrastTheme(theme);
    const patches = [];
    for (const selector of selectors) {
      const { x, y, width, height } = await page.box(selector);
      const area = { x: x + width / 2 - 6, y: y + height / 2 - 6, width: 12, height: 12 };
      const patch = await only(page, `${selector}, ${selector} *`, area);
      for (const [index, earlier] of patches.entries()) {
        expect(differences(patch, earlier).length >= 20, `${selector} is unlike ${selectors[index]} when ${theme}`);
      }

      patches.push(patch);
    }
  }
}

async function play(page, courtyard, throws) {
  await page.open(1280, 800);

  // This leaves a star on a tab that isn't selected.
  await page.addThrow(30, 12, 65);
  await page.click(courtyard);
  for (const made of throws) await page.addThrow(...made);
  await page.pauseAt(500);
}

await withPage(async (page) => {
  const expect = (isTrue, claim) => isTrue || faults.push(claim);
  const hoist = [[30, 45, 19], [180, 24, 43], [200, 54, 66]];
  for (const theme of themes) {
    await page.setContrastTheme(theme);
    await play(page, "Hoist", hoist);
    await checkHoist(page, (isTrue, claim) => expect(isTrue, `${claim} when ${theme}`));
  }

  await play(page, "Hoist", [...hoist, [205, 33, 77]]);
  await checkEveryPart(page, expect);
  await checkUnlike(page, expect, [".mark-repeated", ".mark-added:not(.feeding)", ".mark-spoiled"]);
  await checkUnlike(page, expect, [".stretch-startled", ".stretch-fed:not(.outline)", ".stretch-fed.outline"]);
  await checkUnlike(page, expect, [".flag", ".playhead"]);

  // This has an outline of the gate's bar, and a feeding that's repeated.
  await play(page, "Bell", [[30, 24, 37], [90, 36, 85], [180, 33, 95]]);
  await checkEveryPart(page, expect);
  await checkUnlike(page, expect, [".stretch-open:not(.outline)", ".stretch-open.outline"]);
});

assert.ok(faults.length === 0, `These aren't so:\n${faults.join("\n")}`);
