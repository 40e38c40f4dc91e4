#!/usr/bin/env node
// Resets the graphics while the page is in use. After `stet build`, run it with SITE=site/tmp/site.
import assert from "node:assert/strict";
import {
  assertShows, eventually, isAtRest, pictures, quit, resetGraphics, resize, run, send, someFrames,
  stillPixels, visit, words,
} from "../test/support/chromium.mjs";

const canDraw = () =>
  [...document.querySelectorAll("canvas")].every(canvas => !canvas.getContext("2d").isContextLost());

const press = name => run(name => document.querySelector(`[aria-label="${name}"]`).click(), name);

// Whatever is going on, every canvas has to end up as a freshly loaded page paints it.
const circumstances = {
  "during a toss": { before: () => press("Toss") },
  "with a resize before the browser can draw again": { whileLost: () => resize(644, 320) },
  "with Close up pressed before it can draw again": {
    whileLost: () => press("Close up"),
    afterReload: () => press("Close up"),
  },
  "twice in a row, still in Close up": {
    whileLost: () => send("Browser.crashGpuProcess"),
    afterReload: () => press("Close up"),
  },
};

try {
  await resize(660, 320);
  await visit();
  for (const [name, { before, whileLost, afterReload }] of Object.entries(circumstances)) {
    console.log(name);
    await before?.();
    await resetGraphics({ isHidden: false });
    await whileLost?.();
    await eventually(async () => assert.ok((await run(canDraw)) && (await isAtRest())));
    await someFrames();
    const [found, wordsFound] = [await pictures(), await words()];
    await visit();
    await afterReload?.();
    assertShows(found, await stillPixels());
    assert.equal(await words(), wordsFound);
  }

  // The toss went on through its reset, and cost nothing but husks.
  assert.match(await words(), /360 kernels in 5\d\d pieces/);
} finally {
  await quit();
}
