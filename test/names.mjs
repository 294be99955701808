#!/usr/bin/env node
// Looks at the names on the proofs as Chromium prints them. A page test can't see an SVG's pixels.
import assert from "node:assert/strict";
import { test } from "node:test";
import { openPage } from "./support/chromium.mjs";

const scales = Array.from({ length: 26 }, (_, i) => 15 + i);

// This runs in the page. It sets the format, and then presses some buttons.
async function makeBook(scale, binding, buttons) {
  await setField("Scale", scale);
  await setField("Binding", binding);
  for (const label of buttons) await click(label);
}

// This runs in the page. It measures each name on each proof.
function measureNames() {
  const trail = document.querySelector(".trail");
  const length = trail.getTotalLength();
  window.points ??= Array.from({ length: length / 10 }, (_, i) => trail.getPointAtLength(10 * i));

  // A red line reaches this many pixels from the trail's middle, and so does a black one's bed.
  const reach = (0.675 * 96) / 25.4;
  const shared = (a, b) =>
    Math.max(0, Math.min(a.right, b.right) - Math.max(a.left, b.left)) *
    Math.max(0, Math.min(a.bottom, b.bottom) - Math.max(a.top, b.top));

  return all("figure").flatMap((figure) => {
    const { a: zoom, e: left, f: top } = figure.querySelector(".proof > svg").getScreenCTM();
    const arrows = all(".arrow path", figure).map((it) => it.getBoundingClientRect());
    return all(".place text", figure).map((text) => {
      const box = text.getBoundingClientRect();
      const [x, y] = [box.x - reach, box.y - reach];
      const [width, height] = [box.width + 2 * reach, box.height + 2 * reach];
      return {
        place: text.textContent,
        pages: figure.querySelector("h2").textContent,
        isShown: figure.querySelector(".contents").textContent.includes(text.textContent),
        underArrows: arrows.reduce((sum, arrow) => sum + shared(arrow, box), 0) / shared(box, box),
        around: { x: x + scrollX, y: y + scrollY, width, height },
        touchesLine: points.some((point) => {
          const [east, south] = [left + zoom * point.x - x, top + zoom * point.y - y];
          return 0 < east && east < width && 0 < south && south < height;
        }),
      };
    });
  });
}

// This runs in the page. It gives the line a color of its own, which the binding doesn't shade.
function dyeLine(showsNames) {
  const sheet = new CSSStyleSheet();
  sheet.replaceSync(`
    .trail, .gap { stroke: #f0f !important }
    .swallowed, .proof::after { display: none }
    .place text { visibility: ${showsNames ? "visible" : "hidden"} }`);

  document.adoptedStyleSheets = [sheet];
}

// This runs in the page.
async function countDyed(png) {
  const picture = await readPicture(png);
  const { data } = picture.getImageData(0, 0, picture.canvas.width, picture.canvas.height);
  return new Uint32Array(data.buffer).filter((pixel) => pixel === 0xffff00ff).length;
}

// Returns a function that prints a book, checks that no name hides any of the line, and returns
// the names.
async function openPrinter(t) {
  const { send, run } = await openPage(t);
  await send("Emulation.setEmulatedMedia", { media: "print" });

  // A small window is quicker to paint.
  const screen = { width: 900, height: 200, deviceScaleFactor: 2, mobile: false };
  await send("Emulation.setDeviceMetricsOverride", screen);

  async function linePixels({ around }, showsNames) {
    await run(dyeLine, showsNames);
    await run((y) => scrollTo(0, y - 100), around.y);
    const { data } = await send("Page.captureScreenshot", { clip: { ...around, scale: 1 } });
    return run(countDyed, data);
  }

  let pixelsSeen = 0;
  t.after(() => assert(pixelsSeen > 0, "the line was never seen beside a name"));
  return async (scale, binding, buttons) => {
    await run(makeBook, scale, binding, buttons);
    const names = await run(measureNames);
    for (const name of names.filter((it) => it.touchesLine)) {
      const whole = await linePixels(name, false);
      const hidden = whole - (await linePixels(name, true));
      assert.equal(hidden, 0, `${name.place} hides trail on ${name.pages}, ${binding}`);
      pixelsSeen += whole;
    }

    return names;
  };
}

test("the names in the 78 fresh books", { timeout: 300_000 }, async (t) => {
  const print = await openPrinter(t);
  const seen = [];
  for (const scale of scales) {
    for (const binding of ["sewn", "glued", "wire"]) {
      const names = await print(scale, binding, ["More", "Lay out afresh", "Proofs"]);
      const clear = names.filter((it) => it.isShown && it.underArrows <= 0.1);
      const unclear = names.filter((name) => !clear.some((it) => it.place === name.place));
      assert.equal(new Set(names.map((it) => it.place)).size, 16);
      assert.deepEqual(unclear, [], `arrows cover every copy of a name, ${binding}`);
      seen.push(...names);
    }
  }

  const touching = seen.filter((it) => it.touchesLine).length;
  t.diagnostic(`${touching} of ${seen.length} names touch the line`);
  assert(20 * touching <= seen.length, "over one name in twenty touches the line");
});

test("the names in a book that has red names and red trail", { timeout: 180_000 }, async (t) => {
  const print = await openPrinter(t);
  for (const scale of scales) await print(scale, "wire", ["Proofs"]);
});
