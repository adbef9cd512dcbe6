#!/usr/bin/env node
// Watches real workers paint the built site's tiles. A page test's are painted at once.
import assert from "node:assert/strict";
import { browserTest, click, resize, run, until } from "./support/chromium.mjs";
import { holdPainters, openWithSteppedClock, untilIdle, watch } from "./support/game.mjs";

browserTest("Old tiles are freed on the way down", async () => {
  await openWithSteppedClock();
  await run(() => {
    const [create, close] = [createImageBitmap, ImageBitmap.prototype.close];
    [window.made, window.freed] = [0, 0];
    window.createImageBitmap = (pixels) => ((window.made += 1), create(pixels));
    ImageBitmap.prototype.close = function () {
      window.freed += 1;
      close.call(this);
    };
  });
  await click("Watch an example");
  for (let level = 0; level < 12; level += 1) {
    const before = await run(() => window.made);
    await run(() => window.runFrames(10, 250));
    await until(async (earlier) => {
      const made = window.made;
      await new Promise((resolve) => setTimeout(resolve, 100));
      return made > earlier && made === window.made;
    }, before);

    // The atlas has room for 400 tiles, under 300 more are wanted at once, and each is two images.
    const kept = await run(() => window.made - window.freed);
    assert(kept < 2 * 700, `${kept} images are kept at level ${level}`);
  }
});

browserTest("Tiles are painted ahead of a gliding view, so a slow device has them in time", async () => {
  await resize(1280, 800);
  await openWithSteppedClock();
  await watch("RG11L80J9iAdBkCiCmE3EOFAFPGJGuH3ICIGJ6JCJPJjKO");

  // The dive goes from depth 600 to 1310, with its last press at 1264. Nothing is painted after 1266.
  await run(() => window.runFrames(111, 200.001));
  assert.equal(await run(() => window.tickShown), 1266);
  await untilIdle();
  await holdPainters();
  await run(() => window.runFrames(13, 100));

  // At 1306 level 18 is fading in, so its tiles are the ones that are drawn faintly.
  const covered = await run(async () => {
    const draw = CanvasRenderingContext2D.prototype.drawImage;
    const areas = new Map();
    CanvasRenderingContext2D.prototype.drawImage = function (...values) {
      const [x, y, width, height] = values.slice(5);
      const inside = (from, size, limit) => Math.max(Math.min(from + size, limit) - Math.max(from, 0), 0);
      if (this.globalAlpha < 1) areas.set(values[0], inside(x, width, 1280) * inside(y, height, 800));
      draw.apply(this, values);
    };
    await window.runFrames(1, 33.4);
    return { tick: window.tickShown, area: [...areas.values()].reduce((sum, area) => sum + area, 0) };
  });
  assert.deepEqual(covered, { tick: 1306, area: 1280 * 800 });
});
