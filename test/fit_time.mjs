#!/usr/bin/env node
// Times Fit the book on 24 spreads. A page test has neither a real clock nor a real worker.
import assert from "node:assert/strict";
import { test } from "node:test";
import { openPage } from "./support/chromium.mjs";

// This runs in the page. It fits 24 spreads, and then undoes that if it succeeded.
async function fit(scale, pages) {
  const pause = () => new Promise((resolve) => setTimeout(resolve, 10));
  const all = (selector) => [...document.querySelectorAll(selector)];
  const button = (label) => all("button").find((it) => it.textContent.trim() === label);
  const toast = () => all("[data-kind]").at(0);
  async function set(field, value) {
    field.value = value;
    for (const name of ["input", "change"]) field.dispatchEvent(new Event(name, { bubbles: true }));
    await pause();
  }

  // At the closest scale, the new spreads are spaced out along the trail.
  const [slider, allowance] = [all("input[type=range]")[0], all("select")[1]];
  await set(slider, 15);
  while (all("#tracing .frame").length < 24) {
    button("Add a spread").click();
    await pause();
  }

  await set(slider, scale);
  await set(allowance, pages);
  const start = performance.now();
  button("Fit the book").click();
  let turnsWhileWorking = 0;
  for (; !toast(); await pause()) turnsWhileWorking += all(".working p").length;

  const seen = { ms: performance.now() - start, message: toast().textContent, turnsWhileWorking };
  if (seen.message.startsWith("Kept")) button("Undo").click();
  toast().querySelector("button").click();
  while (toast()) await pause();
  return seen;
}

test("Fit the book, on 24 spreads", { timeout: 120_000 }, async (t) => {
  const { evaluate } = await openPage(t);
  for (const [scale, pages, answer] of [
    [15, 2, /^Found no way to fit 2 pages/],
    [15, 40, /^Kept/],
    [25, 22, /^Kept/],
    [40, 2, /^Found no way to fit 2 pages/],
    [40, 14, /^Kept/],
  ]) {
    await t.test(`at 1:${scale},000 with ${pages} pages allowed`, async (t) => {
      const { ms, message, turnsWhileWorking } = await evaluate(`(${fit})(${scale}, ${pages})`);
      t.diagnostic(`${Math.round(ms)} ms: ${message}`);
      assert.match(message, answer);
      assert(ms < 10_000, `it took ${ms} ms`);
      assert(turnsWhileWorking > 1, "the page stood still, or didn't say that it was working");
    });
  }
});
