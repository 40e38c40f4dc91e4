// Chromium on the built page in SITE, for the scripts that reset its graphics. A page test can't.
import assert from "node:assert/strict";
import { spawn } from "node:child_process";
import { once } from "node:events";
import fs from "node:fs";
import http from "node:http";
import os from "node:os";
import path from "node:path";
import { setTimeout as sleep } from "node:timers/promises";

const server = http.createServer((request, response) => {
  const file = path.join(process.env.SITE, request.url == "/" ? "index.html" : request.url);
  if (!fs.existsSync(file)) return response.writeHead(404).end();
  const type = { ".html": "text/html", ".js": "text/javascript" }[path.extname(file)];
  response.writeHead(200, { "content-type": type ?? "text/css" }).end(fs.readFileSync(file));
});

await once(server.listen(0, "127.0.0.1"), "listening");

// These flags put canvases on a GPU that's drawn in software.
const profile = fs.mkdtempSync(path.join(os.tmpdir(), "graphics-reset-"));
const chromium = spawn(
  process.env.CHROME_PATH ?? "chromium",
  [
    "--headless", "--no-sandbox", "--remote-debugging-pipe", `--user-data-dir=${profile}`,
    "--enable-gpu", "--use-angle=swiftshader", "--enable-unsafe-swiftshader",
    "--ignore-gpu-blocklist", "--enable-gpu-rasterization", "--disable-gpu-process-crash-limit",
  ],
  { stdio: ["ignore", "ignore", "ignore", "pipe", "pipe"] },
);

process.on("exit", () => chromium.kill());
setTimeout(() => assert.fail("Chromium has hung"), 480_000).unref();

const replies = new Map();
let unread = "";
chromium.stdio[4].setEncoding("utf8").on("data", text => {
  const messages = (unread + text).split("\0");
  unread = messages.pop();
  for (const message of messages.map(JSON.parse)) replies.get(message.id)?.(message);
});

export async function send(method, params, sessionId) {
  const id = replies.size + 1;
  chromium.stdio[3].write(JSON.stringify({ id, method, params, sessionId }) + "\0");
  const reply = await new Promise(resolve => replies.set(id, resolve));
  assert.ok(!reply.error && !reply.result.exceptionDetails, JSON.stringify(reply));
  return reply.result;
}

export async function eventually(check) {
  for (const deadline = Date.now() + 60_000; ; await sleep(100)) {
    try {
      return await check();
    } catch (error) {
      if (Date.now() > deadline) throw error;
    }
  }
}

const { targetId } = await send("Target.createTarget", { url: "about:blank" });
const { sessionId } = await send("Target.attachToTarget", { targetId, flatten: true });
const tab = (method, params) => send(method, params, sessionId);

export async function run(code, ...values) {
  const expression = `(${code})(...${JSON.stringify(values)})`;
  const reply = await tab("Runtime.evaluate", { expression, returnByValue: true, awaitPromise: true });
  return reply.result.value;
}

export const count = selector => run(selector => document.querySelectorAll(selector).length, selector);
export const words = () => run(() => document.querySelector("main").innerText);
export const resize = (width, height) =>
  tab("Emulation.setDeviceMetricsOverride", { width, height, deviceScaleFactor: 1, mobile: false });

export async function someFrames() {
  await run(async () => {
    for (let frame = 0; frame < 3; frame++) await new Promise(requestAnimationFrame);
  });
}

export const isAtRest = async () => (await count(".advised")) == 1 && (await count(".playing")) == 0;

export async function visit() {
  await tab("Page.navigate", { url: `http://127.0.0.1:${server.address().port}/` });
  await eventually(async () => assert.ok(await isAtRest()));
  await run(() => document.addEventListener("contextlost", () => (window.wasLost = true), true));
}

// Each canvas is read through a copy, since reading it directly would take it off the GPU.
export async function pictures() {
  const encoded = await run(() =>
    [...document.querySelectorAll("canvas")].map(canvas => {
      const { width, height } = canvas;
      const pen = new OffscreenCanvas(width, height).getContext("2d", { willReadFrequently: true });
      pen.drawImage(canvas, 0, 0);
      const bytes = pen.getImageData(0, 0, width, height).data;
      return btoa(Array.from(bytes, byte => String.fromCharCode(byte)).join(""));
    }),
  );

  return encoded.map(text => new Uint32Array(Uint8Array.from(Buffer.from(text, "base64")).buffer));
}

// For each canvas, the solid pixels that stay put. That leaves out the wind, the ribbons, and the
// top of the pole, whose edges show the ribbons behind them.
export async function stillPixels() {
  const ribbons = [0xff3a55d2, 0xff81b9d9];
  const floor = await run(() =>
    [...document.querySelectorAll("canvas")].findIndex(canvas => canvas.id == "floor"),
  );

  await someFrames();
  const first = await pictures();
  await Promise.all([sleep(300), someFrames()]);
  return (await pictures()).map((pixels, canvas) => {
    const still = [...pixels.entries()].filter(
      ([at, color]) => color >>> 24 == 255 && color == first[canvas][at] && !ribbons.includes(color),
    );

    assert.ok(still.length > 20, `canvas ${canvas} has nothing on it`);
    const [top, bottom] = [still[0][0], still.at(-1)[0]];
    return canvas == floor ? still.filter(([at]) => at > top + (bottom - top) / 6) : still;
  });
}

// A stamp that's made while the GPU is down is painted without it, which shades its edges by up to
// 74 differently. A kernel and the weave behind it differ by twice that.
function isAlike(one, other) {
  return [0, 8, 16, 24].every(bit => Math.abs(((one >>> bit) & 255) - ((other >>> bit) & 255)) < 90);
}

export function assertShows(found, wanted) {
  const wrong = wanted.map(
    (still, canvas) => still.filter(([at, color]) => !isAlike(found[canvas][at], color)).length,
  );

  assert.ok(wrong.every(pixels => pixels == 0), `wrong pixels on each canvas: ${wrong}`);
}

export async function resetGraphics({ isHidden }) {
  await run(() => (window.wasLost = false));
  if (isHidden) {
    await send("Target.createTarget", { url: "about:blank" });
    await eventually(async () => assert.ok(await run(() => document.hidden)));
  }

  await send("Browser.crashGpuProcess");
  if (isHidden) {
    await sleep(1000);
    await tab("Page.bringToFront");
  }

  await eventually(async () => assert.ok(await run(() => window.wasLost), "no canvas was lost"));
}

export async function quit() {
  await Promise.all([once(chromium, "exit"), send("Browser.close")]);
  server.close();
  fs.rmSync(profile, { recursive: true, force: true, maxRetries: 5 });
}
