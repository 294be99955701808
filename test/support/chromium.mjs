// Opens the built site in Chromium, for the scripts in test/.
import assert from "node:assert/strict";
import { spawn } from "node:child_process";
import { once } from "node:events";
import { mkdtemp, readFile, rm } from "node:fs/promises";
import { createServer } from "node:http";
import { tmpdir } from "node:os";
import { extname, join } from "node:path";
import * as inPage from "./in_page.mjs";

const types = { ".html": "text/html", ".css": "text/css", ".js": "text/javascript" };

async function serve(request, response) {
  const file = join(process.env.SITE, request.url === "/" ? "index.html" : request.url);
  const body = await readFile(file).catch(() => null);
  response.writeHead(body ? 200 : 404, { "content-type": types[extname(file)] ?? "" }).end(body);
}

// Returns a function that makes a call of the DevTools protocol, over Chromium's pipes.
function connect(chromium) {
  const waiting = [];
  let unread = "";
  chromium.stdio[4].setEncoding("utf8").on("data", (text) => {
    const messages = (unread + text).split("\0");
    unread = messages.pop();
    for (const message of messages.map((it) => JSON.parse(it))) waiting[message.id]?.(message);
  });

  return async (method, params = {}, sessionId) => {
    const { result, error } = await new Promise((resolve) => {
      const id = waiting.push(resolve) - 1;
      chromium.stdio[3].write(`${JSON.stringify({ id, method, params, sessionId })}\0`);
    });

    assert.ifError(error ?? result.exceptionDetails);
    return result;
  };
}

// Waits until the first draft is drawn. Chromium is closed when the test `t` ends. `send` makes a
// call of the DevTools protocol, and `run` calls a function in the page.
export async function openPage(t) {
  const profile = await mkdtemp(join(tmpdir(), "atlas-"));
  const server = createServer(serve).listen(0, "127.0.0.1");
  await once(server, "listening");
  const chromium = spawn(
    process.env.CHROME ?? process.env.CHROME_PATH ?? "chromium",
    ["--headless", "--no-sandbox", "--remote-debugging-pipe", `--user-data-dir=${profile}`],
    { stdio: ["ignore", "ignore", "ignore", "pipe", "pipe"] },
  );

  t.after(async () => {
    server.close();
    if (chromium.kill()) await once(chromium, "exit");
    await rm(profile, { recursive: true, maxRetries: 10 });
  });

  const call = connect(chromium);
  const { targetId } = await call("Target.createTarget", { url: "about:blank" });
  const { sessionId } = await call("Target.attachToTarget", { targetId, flatten: true });
  const send = (method, params) => call(method, params, sessionId);
  const evaluate = async (expression) =>
    (await send("Runtime.evaluate", { expression, awaitPromise: true, returnByValue: true }))
      .result.value;

  const screen = { width: 1280, height: 800, deviceScaleFactor: 3, mobile: false };
  await send("Emulation.setDeviceMetricsOverride", screen);
  await send("Page.navigate", { url: `http://127.0.0.1:${server.address().port}/` });
  const isDrawn = `document.readyState === "complete" && !!document.querySelector("#tracing .gap")`;
  while (!(await evaluate(isDrawn))) await new Promise((resolve) => setTimeout(resolve, 100));

  await evaluate(Object.values(inPage).join("\n"));
  return { send, run: (f, ...values) => evaluate(`(${f})(...${JSON.stringify(values)})`) };
}
