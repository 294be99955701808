#!/usr/bin/env node
// Looks at the map on a phone's screen. To a page test, an arrow that isn't displayed is visible.
import assert from "node:assert/strict";
import { test } from "node:test";
import { openPage } from "./support/chromium.mjs";

// This runs in the page. It waits for the map to come to rest, and lists the arrows that are drawn.
async function arrowsDrawn() {
  for (let frame = 0; frame < 3; frame++) await new Promise(requestAnimationFrame);
  await Promise.allSettled(document.getAnimations().map((it) => it.finished));
  const map = document.querySelector("#map").getBoundingClientRect();
  return all("#tracing .arrow")
    .map((arrow) => [arrow.textContent, arrow.getBoundingClientRect()])
    .filter(([, box]) => box.width > 0)
    .map(([page, { left, right, top, bottom }]) => ({
      page,
      isInView: left < map.right && map.left < right && top < map.bottom && map.top < bottom,
    }));
}

// This runs in the page.
function pixelOf(east, south) {
  const toScreen = document.querySelector("#tracing").getScreenCTM();
  const { x, y } = new DOMPoint(east, south).matrixTransform(toScreen);
  return { x, y };
}

test("a phone's map has few arrows until it's zoomed in", { timeout: 60_000 }, async (t) => {
  const { send, run } = await openPage(t);
  const screen = { width: 390, height: 800, deviceScaleFactor: 2, mobile: true };
  await send("Emulation.setDeviceMetricsOverride", screen);
  await send("Emulation.setTouchEmulationEnabled", { enabled: true });
  assert.deepEqual(await run(arrowsDrawn), []);

  const touchPoints = [await run(pixelOf, 3300, 4000)];
  await send("Input.dispatchTouchEvent", { type: "touchStart", touchPoints });
  await send("Input.dispatchTouchEvent", { type: "touchEnd", touchPoints: [] });
  assert.deepEqual(await run(arrowsDrawn), [{ page: "4", isInView: true }]);

  await run(() => click("Zoom in"));
  const zoomedIn = await run(arrowsDrawn);
  assert.equal(zoomedIn.length, 20);
  assert(zoomedIn.some((it) => it.isInView) && zoomedIn.some((it) => !it.isInView));
});
