#!/usr/bin/env node
// Looks at the first draft's map as Chromium paints it. A page test can't see an SVG's colors.
import assert from "node:assert/strict";
import { test } from "node:test";
import { openPage } from "./support/chromium.mjs";

// This runs in the page. It gives the usual color of each part of the map, in a picture of it.
async function colorsIn(png) {
  const picture = await readPicture(png);

  // A box's pixels, from the darkest to the lightest.
  function pixels({ x, y, width, height }) {
    const box = [x, y, width, height].map((n) => n * devicePixelRatio);
    const { data } = picture.getImageData(...box);
    return Array.from({ length: data.length / 4 }, (_, i) => [...data.slice(4 * i, 4 * i + 3)])
      .sort((a, b) => a[0] + a[1] + a[2] - b[0] - b[1] - b[2]);
  }

  const ink = (box) => pixels(box).at(0);
  const ground = (box) => pixels(box).find((_, i, all) => 2 * i >= all.length);
  const onMap = (selector) => all(`#tracing ${selector}`);
  const boxOf = (selector, text, part) =>
    onMap(selector).find((it) => it.textContent === text)
      .querySelector(part).getBoundingClientRect();

  const gap = onMap(".gap").at(-1);
  const onGap = gap.getPointAtLength(gap.getTotalLength() / 2);
  const { x, y } = new DOMPoint(onGap.x, onGap.y).matrixTransform(gap.getScreenCTM());
  return {
    saltcote: ground(boxOf(".place", "Saltcote", ".mark")),
    portAnsel: pixels(boxOf(".place", "Port Ansel", ".mark")),
    gap: ground({ x: x - 1, y: y - 1, width: 2, height: 2 }),
    arrow21: ink(boxOf(".arrow", "21", "text")),
    arrow5: ink(boxOf(".arrow", "5", "text")),
    frames: onMap(".strip").map((strip) => {
      const { x, y, width, height } = strip.getBoundingClientRect();
      const [east, south] = width < height ? [width, 0] : [0, height];
      return [-1, 0, 1].map((n) => ground({ x: x + n * east, y: y + n * south, width, height }));
    }),
  };
}

const isRed = ([red, green, blue]) => red > 150 && green < 80 && blue < 80;
const lightness = ([red, green, blue]) => (red + green + blue) / 3;

test("the first draft's map", { timeout: 60_000 }, async (t) => {
  const { send, run } = await openPage(t);
  const { data } = await send("Page.captureScreenshot");
  const seen = await run(colorsIn, data);

  await t.test("a lost village is red, and a covered one isn't", () => {
    assert(isRed(seen.saltcote), `Saltcote is ${seen.saltcote}`);
    assert(!seen.portAnsel.some(isRed), "Port Ansel has some red");
  });

  await t.test("the missing trail near Farthing Quay is red", () => {
    assert(isRed(seen.gap), `it's ${seen.gap}`);
  });

  await t.test("an arrow is red over a gap, and otherwise isn't", () => {
    assert(isRed(seen.arrow21), `the 21 is ${seen.arrow21}`);
    assert(!isRed(seen.arrow5), `the 5 is ${seen.arrow5}`);
  });

  await t.test("every frame's strip is darker than the pages beside it", () => {
    assert.equal(seen.frames.length, 10);
    for (const [before, strip, after] of seen.frames.map((colors) => colors.map(lightness))) {
      assert(strip < Math.min(before, after) - 20, `${strip} is between ${before} and ${after}`);
    }
  });
});

// This runs in the page. At the widest scale, one of the first draft's frames hangs over.
async function warningColors() {
  const colorOf = (selector) =>
    getComputedStyle(document.querySelector(selector)).color.match(/\d+/g).map(Number);

  const lost = colorOf(".faults strong");
  await setField("Scale", 40);
  while (!document.querySelector(".overhang")) await new Promise(requestAnimationFrame);
  return [lost, colorOf(".overhang")];
}

test("in To mend, a loss is red and a warning isn't", { timeout: 60_000 }, async (t) => {
  const { run } = await openPage(t);
  const [lost, warning] = await run(warningColors);
  assert(isRed(lost), `what's lost is ${lost}`);
  assert(!isRed(warning), `the warning is ${warning}`);
});
