#!/usr/bin/env node
// Looks at the first draft's map as Chromium paints it. A page test can't see an SVG's colors.
import assert from "node:assert/strict";
import { spawn } from "node:child_process";
import { once } from "node:events";
import { mkdtemp, readFile, rm } from "node:fs/promises";
import { createServer } from "node:http";
import { tmpdir } from "node:os";
import { extname, join } from "node:path";
import { test } from "node:test";

const types = { ".html": "text/html", ".css": "text/css", ".js": "text/javascript" };

async function serve(request, response) {
  const file = join(process.env.SITE, request.url === "/" ? "index.html" : request.url);
  const body = await readFile(file).catch(() => null);
  response.writeHead(body ? 200 : 404, { "content-type": types[extname(file)] ?? "" }).end(body);
}

// Returns a function that makes a call of the DevTools protocol, over Chromium's pipes.
function connect(chromium) {
  const waiting = [];
  let unread = "";
  chromium.stdio[4].setEncoding("utf8").on("data", (text) => {
    const messages = (unread + text).split("\0");
    unread = messages.pop();
    for (const message of messages.map((it) => JSON.parse(it))) waiting[message.id]?.(message);
  });

  return async (method, params = {}, sessionId) => {
    const { result, error } = await new Promise((resolve) => {
      const id = waiting.push(resolve) - 1;
      chromium.stdio[3].write(`${JSON.stringify({ id, method, params, sessionId })}\0`);
    });

    assert.ifError(error ?? result.exceptionDetails);
    return result;
  };
}

// This runs in the page. It gives the usual color of each part of the map, in a picture of it.
async function colorsIn(png) {
  const bytes = Uint8Array.from(atob(png), (letter) => letter.charCodeAt(0));
  const picture = await createImageBitmap(new Blob([bytes]));
  const canvas = new OffscreenCanvas(picture.width, picture.height).getContext("2d");
  canvas.drawImage(picture, 0, 0);

  // A box's pixels, from the darkest to the lightest.
  function pixels({ x, y, width, height }) {
    const { data } = canvas.getImageData(...[x, y, width, height].map((n) => n * devicePixelRatio));
    return Array.from({ length: data.length / 4 }, (_, i) => [...data.slice(4 * i, 4 * i + 3)])
      .sort((a, b) => a[0] + a[1] + a[2] - b[0] - b[1] - b[2]);
  }

  const ink = (box) => pixels(box).at(0);
  const ground = (box) => pixels(box).find((_, i, all) => 2 * i >= all.length);
  const all = (selector) => [...document.querySelectorAll(`#tracing ${selector}`)];
  const boxOf = (selector, text, part) =>
    all(selector).find((it) => it.textContent === text).querySelector(part).getBoundingClientRect();

  const gap = all(".gap").at(-1);
  const onGap = gap.getPointAtLength(gap.getTotalLength() / 2);
  const { x, y } = new DOMPoint(onGap.x, onGap.y).matrixTransform(gap.getScreenCTM());
  return {
    saltcote: ground(boxOf(".place", "Saltcote", ".mark")),
    portAnsel: pixels(boxOf(".place", "Port Ansel", ".mark")),
    gap: ground({ x: x - 1, y: y - 1, width: 2, height: 2 }),
    arrow21: ink(boxOf(".continuation", "21", "text")),
    arrow5: ink(boxOf(".continuation", "5", "text")),
    frames: all(".strip").map((strip) => {
      const { x, y, width, height } = strip.getBoundingClientRect();
      const [east, south] = width < height ? [width, 0] : [0, height];
      return [-1, 0, 1].map((n) => ground({ x: x + n * east, y: y + n * south, width, height }));
    }),
  };
}

async function lookAtMap(call, url) {
  const { targetId } = await call("Target.createTarget", { url: "about:blank" });
  const { sessionId } = await call("Target.attachToTarget", { targetId, flatten: true });
  const send = (method, params) => call(method, params, sessionId);
  const evaluate = async (expression) =>
    (await send("Runtime.evaluate", { expression, awaitPromise: true, returnByValue: true }))
      .result.value;

  const screen = { width: 1280, height: 800, deviceScaleFactor: 3, mobile: false };
  await send("Emulation.setDeviceMetricsOverride", screen);
  await send("Page.navigate", { url });
  const isDrawn = `document.readyState === "complete" && !!document.querySelector("#tracing .gap")`;
  while (!(await evaluate(isDrawn))) await new Promise((resolve) => setTimeout(resolve, 100));

  const { data } = await send("Page.captureScreenshot");
  return evaluate(`(${colorsIn})("${data}")`);
}

const isRed = ([red, green, blue]) => red > 150 && green < 80 && blue < 80;
const lightness = ([red, green, blue]) => (red + green + blue) / 3;

test("the first draft's map", { timeout: 60_000 }, async (t) => {
  const profile = await mkdtemp(join(tmpdir(), "colors-"));
  const server = createServer(serve).listen(0, "127.0.0.1");
  await once(server, "listening");
  const chromium = spawn(
    process.env.CHROME ?? process.env.CHROME_PATH ?? "chromium",
    ["--headless", "--no-sandbox", "--remote-debugging-pipe", `--user-data-dir=${profile}`],
    { stdio: ["ignore", "ignore", "ignore", "pipe", "pipe"] },
  );

  t.after(async () => {
    server.close();
    if (chromium.kill()) await once(chromium, "exit");
    await rm(profile, { recursive: true, maxRetries: 10 });
  });

  const seen = await lookAtMap(connect(chromium), `http://127.0.0.1:${server.address().port}/`);

  await t.test("a lost village is red, and a covered one isn't", () => {
    assert(isRed(seen.saltcote), `Saltcote is ${seen.saltcote}`);
    assert(!seen.portAnsel.some(isRed), "Port Ansel has some red");
  });

  await t.test("the missing trail near Farthing Quay is red", () => {
    assert(isRed(seen.gap), `it's ${seen.gap}`);
  });

  await t.test("an arrow is red over a gap, and otherwise isn't", () => {
    assert(isRed(seen.arrow21), `the 21 is ${seen.arrow21}`);
    assert(!isRed(seen.arrow5), `the 5 is ${seen.arrow5}`);
  });

  await t.test("every frame's strip is darker than the pages beside it", () => {
    assert.equal(seen.frames.length, 10);
    for (const [before, strip, after] of seen.frames.map((colors) => colors.map(lightness))) {
      assert(strip < Math.min(before, after) - 20, `${strip} is between ${before} and ${after}`);
    }
  });
});
