#!/usr/bin/env node
// A pinch on a phone's picture zooms the page, and saves nothing.
import assert from "node:assert/strict";
import { withPage } from "./support/chromium.mjs";

await withPage(async (page) => {
  await page.open(360, 740, { isPhone: true });
  const { x, y, width, height } = await page.box("#courtyard");
  const touch = async (type, ...offsets) => {
    const touchPoints = offsets.map((offset, id) => ({ id, x: x + width / 2 + offset, y: y + height / 2 }));
    await page.send("Input.dispatchTouchEvent", { type, touchPoints });
    await page.drawn();
  };

  await touch("touchStart", -15);
  await touch("touchStart", -15, 15);

  // Chromium only starts to zoom once the fingers are about 120 pixels apart.
  for (let spread = 20; spread <= 130; spread += 10) await touch("touchMove", -spread, spread);
  await touch("touchEnd");
  assert.ok(await page.becomesTrue(() => visualViewport.scale > 1.5), "the page didn't zoom");
  assert.equal(await page.run(() => localStorage.length), 0);
});
