#!/usr/bin/env node
// Resets Chromium's graphics under the built page, which a page test can't do, and checks that
// every canvas comes back as it was.
import assert from "node:assert/strict";
import { spawn } from "node:child_process";
import { once } from "node:events";
import fs from "node:fs";
import http from "node:http";
import os from "node:os";
import path from "node:path";
import { setTimeout as sleep } from "node:timers/promises";

const server = http.createServer((request, response) => {
  const file = path.join(process.env.SITE, request.url == "/" ? "index.html" : request.url);
  if (!fs.existsSync(file)) return response.writeHead(404).end();
  const type = { ".html": "text/html", ".js": "text/javascript" }[path.extname(file)];
  response.writeHead(200, { "content-type": type ?? "text/css" }).end(fs.readFileSync(file));
});

await once(server.listen(0, "127.0.0.1"), "listening");

// These flags put canvases on a GPU that's drawn in software.
const profile = fs.mkdtempSync(path.join(os.tmpdir(), "graphics-reset-"));
const chromium = spawn(
  process.env.CHROME_PATH ?? "chromium",
  [
    "--headless", "--no-sandbox", "--remote-debugging-pipe", `--user-data-dir=${profile}`,
    "--enable-gpu", "--use-angle=swiftshader", "--enable-unsafe-swiftshader",
    "--ignore-gpu-blocklist", "--enable-gpu-rasterization", "--disable-gpu-process-crash-limit",
  ],
  { stdio: ["ignore", "ignore", "ignore", "pipe", "pipe"] },
);

process.on("exit", () => chromium.kill());
setTimeout(() => assert.fail("Chromium has hung"), 480_000).unref();

const replies = new Map();
let unread = "";
chromium.stdio[4].setEncoding("utf8").on("data", text => {
  const messages = (unread + text).split("\0");
  unread = messages.pop();
  for (const message of messages.map(JSON.parse)) replies.get(message.id)?.(message);
});

async function send(method, params, sessionId) {
  const id = replies.size + 1;
  chromium.stdio[3].write(JSON.stringify({ id, method, params, sessionId }) + "\0");
  const reply = await new Promise(resolve => replies.set(id, resolve));
  assert.ok(!reply.error && !reply.result.exceptionDetails, JSON.stringify(reply));
  return reply.result;
}

async function eventually(check) {
  for (const deadline = Date.now() + 60_000; ; await sleep(100)) {
    try {
      return await check();
    } catch (error) {
      if (Date.now() > deadline) throw error;
    }
  }
}

const { targetId } = await send("Target.createTarget", { url: "about:blank" });
const { sessionId } = await send("Target.attachToTarget", { targetId, flatten: true });
const tab = (method, params) => send(method, params, sessionId);

async function run(code, ...values) {
  const expression = `(${code})(...${JSON.stringify(values)})`;
  const reply = await tab("Runtime.evaluate", { expression, returnByValue: true, awaitPromise: true });
  return reply.result.value;
}

const count = selector => run(selector => document.querySelectorAll(selector).length, selector);
const words = () => run(() => document.querySelector("main").innerText);
const resize = (width, height) =>
  tab("Emulation.setDeviceMetricsOverride", { width, height, deviceScaleFactor: 1, mobile: false });

async function visit() {
  await tab("Page.navigate", { url: `http://127.0.0.1:${server.address().port}/` });
  await eventually(async () => assert.equal(await count(".advised"), 1));
  await run(() => document.addEventListener("contextlost", () => (window.wasLost = true), true));
}

// Each canvas is read through a copy, since reading it directly would take it off the GPU.
async function pictures() {
  const encoded = await run(() =>
    [...document.querySelectorAll("canvas")].map(canvas => {
      const { width, height } = canvas;
      const pen = new OffscreenCanvas(width, height).getContext("2d", { willReadFrequently: true });
      pen.drawImage(canvas, 0, 0);
      const bytes = pen.getImageData(0, 0, width, height).data;
      return btoa(Array.from(bytes, byte => String.fromCharCode(byte)).join(""));
    }),
  );

  return encoded.map(text => new Uint32Array(Uint8Array.from(Buffer.from(text, "base64")).buffer));
}

// For each canvas, the solid pixels that stay put, which leaves out the ribbons and the wind.
async function stillPixels() {
  const ribbons = [0xff3a55d2, 0xff81b9d9];
  return eventually(async () => {
    const first = await pictures();
    await sleep(300);
    return (await pictures()).map((pixels, canvas) => {
      const still = [...pixels.entries()].filter(
        ([at, color]) => color >>> 24 == 255 && color == first[canvas][at] && !ribbons.includes(color),
      );

      assert.ok(still.length > 20, `canvas ${canvas} has nothing on it`);
      return still;
    });
  });
}

// The same shapes can be shaded a little differently by a new GPU process.
function isAlike(one, other) {
  return [0, 8, 16, 24].every(bit => Math.abs(((one >>> bit) & 255) - ((other >>> bit) & 255)) < 24);
}

function assertShows(found, wanted) {
  const wrong = wanted.map(
    (still, canvas) => still.filter(([at, color]) => !isAlike(found[canvas][at], color)).length,
  );

  assert.ok(wrong.every(pixels => pixels == 0), `wrong pixels on each canvas: ${wrong}`);
}

async function resetGraphics({ isHidden }) {
  await run(() => (window.wasLost = false));
  if (isHidden) {
    await send("Target.createTarget", { url: "about:blank" });
    await eventually(async () => assert.ok(await run(() => document.hidden)));
  }

  await send("Browser.crashGpuProcess");
  if (isHidden) {
    await sleep(1000);
    await tab("Page.bringToFront");
  }

  await eventually(async () => assert.ok(await run(() => window.wasLost), "no canvas was lost"));
}

const canDraw = () =>
  [...document.querySelectorAll("canvas")].every(canvas => !canvas.getContext("2d").isContextLost());

const press = name => run(name => document.querySelector(`[aria-label="${name}"]`).click(), name);

// Whatever is going on, every canvas has to end up as a freshly loaded page paints it.
const circumstances = {
  "during a toss": { before: () => press("Toss") },
  "with a resize before the browser can draw again": { whileLost: () => resize(660, 530) },
  "with Close up pressed before it can draw again": {
    whileLost: () => press("Close up"),
    afterReload: () => press("Close up"),
  },
  "twice in a row, still in Close up": {
    whileLost: () => send("Browser.crashGpuProcess"),
    afterReload: () => press("Close up"),
  },
};

try {
  await resize(700, 530);
  await visit();
  const [wanted, wordsBefore] = [await stillPixels(), await words()];
  assert.equal(wanted.length, 7);
  assert.match(wordsBefore, /360 kernels in 635 pieces/);
  for (const isHidden of [false, false, true]) {
    await resetGraphics({ isHidden });
    await eventually(async () => assertShows(await pictures(), wanted));
    assert.deepEqual([await words(), await count(".toast")], [wordsBefore, 0]);
  }

  for (const [name, { before, whileLost, afterReload }] of Object.entries(circumstances)) {
    console.log(name);
    await before?.();
    await resetGraphics({ isHidden: false });
    await whileLost?.();
    await eventually(async () => assert.ok((await run(canDraw)) && (await count(".advised")) == 1));
    await run(async () => {
      for (let frame = 0; frame < 3; frame++) await new Promise(requestAnimationFrame);
    });

    const [found, wordsFound] = [await pictures(), await words()];
    await visit();
    await afterReload?.();
    assertShows(found, await stillPixels());
    assert.equal(await words(), wordsFound);
  }

  // The toss went on through its reset, and cost nothing but husks.
  assert.match(await words(), /360 kernels in 5\d\d pieces/);
} finally {
  await Promise.all([once(chromium, "exit"), send("Browser.close")]);
  server.close();
  fs.rmSync(profile, { recursive: true, force: true, maxRetries: 5 });
}
