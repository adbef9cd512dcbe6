#!/usr/bin/env node
// Presses between the browser's real frames, which a page test doesn't have.
import assert from "node:assert/strict";
import { browserTest, click, run, texts } from "./support/chromium.mjs";
import { choose, openWithSteppedClock, pressAfterFrames, surface } from "./support/game.mjs";

// Reads the presses from the replay code on the results.
async function pressesInCode() {
  const [code] = await texts("code");
  const digits = "0123456789ABCDEFGHIJKLMNOPQRSTUVWXYZabcdefghijklmnopqrstuvwxyz";
  const words = code.match(/../g).map(([high, low]) => 62 * digits.indexOf(high) + digits.indexOf(low));
  return words.slice(4);
}

for (const direction of ["Clockwise", "Counterclockwise"]) {
  browserTest(`A press goes where a ${direction} pointer is shown, at any frame rate and from any start`, async () => {
    await openWithSteppedClock();
    await choose(direction);
    const isMirrored = direction === "Counterclockwise";
    for (const start of ["Dive", "Dive again"]) {
      await click(start);
      const shown = [];
      for (const milliseconds of [203, 7, 17, 41, 900]) {
        shown.push(await pressAfterFrames(milliseconds));
        await click("Pause");
        await click("Carry on");
        shown.push(await pressAfterFrames(milliseconds));
      }
      await surface();
      assert.deepEqual(await pressesInCode(), shown);
      assert.equal(await run(() => window.isMirrored), isMirrored);
      assert.equal((await texts("header .caption"))[0].includes("Counterclockwise"), isMirrored);
    }
  });
}
