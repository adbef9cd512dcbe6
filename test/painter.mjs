#!/usr/bin/env node
// Loads the built site's painter, and withholds its parts. A page test has no workers to lose.
import assert from "node:assert/strict";
import {
  browserTest, click, filesServed, home, navigate, press, run, send, texts, until, withhold,
} from "./support/chromium.mjs";
import { holdPainters, openWithSteppedClock, skipToEnd, untilIdle, untilResults } from "./support/game.mjs";

// The middle row of the first view goes through the set, where there's no blue.
function untilIslandShows() {
  return until(() => {
    const stage = document.querySelector("#stage");
    const row = stage.getContext("2d").getImageData(0, stage.height / 2, stage.width, 1);
    return row.data.some((value, at) => at % 4 === 2 && value === 0);
  });
}

browserTest("The painter runs as Wasm", async () => {
  await openWithSteppedClock();
  await untilIslandShows();
  assert(filesServed().some((file) => file.endsWith(".wasm")));
});

browserTest("The page says so while any part of the painter is missing, and recovers by itself", async () => {
  for (const part of [/\.wasm$/, /worker.*\.js$/]) {
    withhold(part);
    await navigate(home);
    await until(() => document.querySelector("[role=alert]")?.textContent.includes("picture"));
    withhold(undefined);
    await until(() => document.querySelector("[role=alert]") === null);
    await untilIslandShows();
  }
});

function untilNotice(isShown) {
  return until((wanted) => document.body.textContent.includes("picture couldn't be loaded") === wanted, isShown);
}

// Lets twenty seconds go by, and checks that a dive at the Island hasn't begun.
async function expectWaiting() {
  await run(() => window.runFrames(80, 250));
  assert.deepEqual(await texts("dialog[open] h2"), ["Paused"]);
  assert.deepEqual(await texts("#score"), ["0"]);
  assert.equal(await run(() => document.querySelector("[aria-label=Air]").ariaValueNow), "100");
  assert.equal(await run(() => window.tickShown), 50);
}

browserTest("Without the picture a dive waits at its first tick, and then for its player", async () => {
  withhold(/\.wasm$/);
  await openWithSteppedClock();
  await untilNotice(true);
  await click("Dive");
  await expectWaiting();
  assert.match((await texts("dialog"))[0], /The picture couldn't be loaded/);

  // Chromium closes a dialog by itself at a second Escape, unless the page stops it.
  await click("Carry on");
  for (const key of ["Escape", "Escape", "Escape", "p", "Enter"]) await press(key);
  await expectWaiting();
  withhold(undefined);
  await untilNotice(false);
  await expectWaiting();
  await click("Carry on");
  await run(() => window.runFrames(60, 250));
  await untilResults();
  assert.deepEqual(await texts("h1, .score dd:not(.standing), code"), ["Swallowed by the black", "7", "HN106I00"]);
});

browserTest("Without the picture a replay pauses, and can be skipped to its end", async () => {
  withhold(/\.wasm$/);
  await navigate(`${home}?dive=IF136S025U5p`);
  await untilNotice(true);
  assert.deepEqual(await texts("dialog[open] h2"), ["Paused"]);
  await skipToEnd();
  assert.deepEqual(await texts(".score dd:not(.standing)"), ["481"]);

  // The friend's code leaves the address as the player's own dive starts, even though that waits.
  await click("Try to beat it");
  await until(() => location.search === "" && document.querySelector("dialog[open]") !== null);
});

// Leaves a dive at its first tick, with all the tiles that it needs so far but no worker. A worker
// ends if its job is called off, as a postcard's is when the player leaves the results.
async function diveWithNoWorker() {
  await send("Emulation.setHardwareConcurrencyOverride", { hardwareConcurrency: 1 });
  await openWithSteppedClock();
  await untilIslandShows();
  await click("Dive");
  await untilIdle();
  await click("Pause");
  await untilIdle();
  await holdPainters();
  await click("Surface now");
  await until(() => window.held > 0);
  withhold(/worker.*\.js$/);
  await click("Dive again");
  await run(() => window.stopHolding());
}

browserTest("A dive that loses its picture pauses, and later goes on from the same tick", async () => {
  await diveWithNoWorker();
  await until(async () => {
    await window.runFrames(1, 100);
    return document.body.textContent.includes("picture couldn't be loaded");
  });
  const tick = await run(() => window.runFrames(2, 0).then(() => window.tickShown));
  assert(tick > 50);
  await run(() => window.runFrames(10, 250));
  withhold(undefined);
  await untilNotice(false);
  await run(() => window.runFrames(10, 250));
  assert.equal(await run(() => window.tickShown), tick);
  await click("Carry on");
  await run(() => window.runFrames(1, 100.1));
  assert.equal(await run(() => window.tickShown), tick + 3);
});

browserTest("Each way to start waits, and the picture comes back even if only a postcard missed it", async () => {
  await diveWithNoWorker();
  await click("Pause");
  for (const start of [["Dive again"], ["Dive sites", "Dive"]]) {
    await click("Surface now");
    await untilNotice(true);
    for (const label of start) await click(label);
    await expectWaiting();
  }
  withhold(undefined);
  await untilNotice(false);
  await expectWaiting();
});

browserTest("A dive goes on for as long as one worker paints, though no other can be loaded", async () => {
  await send("Emulation.setHardwareConcurrencyOverride", { hardwareConcurrency: 4 });
  let workers = 0;
  withhold({ test: (path) => /worker.*\.js$/.test(path) && (workers += 1) > 1 });
  await openWithSteppedClock();
  await click("Dive");
  await until(async () => {
    await window.runFrames(1, 50);
    return document.querySelector("dialog, [role=alert]") !== null || window.tickShown >= 140;
  });
  assert.deepEqual(await texts("dialog, [role=alert]"), []);
  assert(workers > 3, "the page should have tried for more workers");
});
