#!/usr/bin/env node
// Times Fit the book on 24 spreads. A page test has neither a real clock nor a real worker.
import assert from "node:assert/strict";
import { test } from "node:test";
import { openPage } from "./support/chromium.mjs";

// This runs in the page. It fits 24 spreads, and then undoes that if it succeeded.
async function fit(scale, pages) {
  const toast = () => all("[data-kind]").at(0);

  // At the closest scale, the new spreads are spaced out along the trail.
  await setField("Scale", 15);
  while (all("#tracing .frame").length < 24) await click("Add a spread");

  await setField("Scale", scale);
  await setField("Pages allowed", pages);
  const start = performance.now();
  await click("Fit the book");
  let turnsWhileWorking = 0;
  for (; !toast(); await pause(10)) turnsWhileWorking += all(".working p").length;

  const seen = { ms: performance.now() - start, message: toast().textContent, turnsWhileWorking };
  if (seen.message.startsWith("Kept")) await click("Undo");
  toast().querySelector("button").click();
  while (toast()) await pause(10);
  return seen;
}

test("Fit the book, on 24 spreads", { timeout: 120_000 }, async (t) => {
  const { run } = await openPage(t);
  for (const [scale, pages, answer] of [
    [15, 2, /^Found no way to fit 2 pages/],
    [15, 40, /^Kept/],
    [25, 22, /^Kept/],
    [40, 2, /^Found no way to fit 2 pages/],
    [40, 14, /^Kept/],
  ]) {
    await t.test(`at 1:${scale},000 with ${pages} pages allowed`, async (t) => {
      const { ms, message, turnsWhileWorking } = await run(fit, scale, pages);
      t.diagnostic(`${Math.round(ms)} ms: ${message}`);
      assert.match(message, answer);
      assert(ms < 10_000, `it took ${ms} ms`);
      assert(turnsWhileWorking > 1, "the page stood still, or didn't say that it was working");
    });
  }
});
