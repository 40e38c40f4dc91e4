#!/usr/bin/env node
// After each reset of the browser's graphics, every canvas comes back as it was.
import assert from "node:assert/strict";
import {
  assertShows, count, eventually, pictures, quit, resetGraphics, resize, stillPixels, visit, words,
} from "./support/chromium.mjs";

try {
  await resize(660, 320);
  await visit();
  const [wanted, wordsBefore] = [await stillPixels(), await words()];
  assert.equal(wanted.length, 7);
  assert.match(wordsBefore, /360 kernels in 635 pieces/);
  for (const isHidden of [false, false, true]) {
    await resetGraphics({ isHidden });
    await eventually(async () => assertShows(await pictures(), wanted));
    assert.deepEqual([await words(), await count(".toast")], [wordsBefore, 0]);
  }
} finally {
  await quit();
}
