#!/usr/bin/env node
// Restarts Chromium's graphics process under the built site, which wipes its canvases. Only
// screenshots are compared, since reading a canvas back can move it out of that process.
import assert from "node:assert/strict";
import { browserTest, click, resize, run, send, texts, until } from "./support/chromium.mjs";
import { openWithSteppedClock, untilIdle, watch } from "./support/game.mjs";

async function screenshot() {
  return (await send("Page.captureScreenshot", { optimizeForSpeed: true })).data;
}

async function restartGraphics() {
  await run(() => {
    window.isLost = false;
    document.addEventListener("contextlost", () => (window.isLost = true), { capture: true });
  });
  await send("Browser.crashGpuProcess");
  await until(() => window.isLost);
}

async function expectScreen(wanted) {
  const deadline = Date.now() + 10_000;
  while ((await screenshot()) !== wanted) assert(Date.now() < deadline, "the screen should come back as it was");
}

// Restarts the graphics under a screen that has settled, and touches nothing.
async function expectRecovery() {
  await untilIdle();
  const before = await screenshot();
  await restartGraphics();
  await expectScreen(before);
}

function untilDeveloped() {
  return until(() => [...document.querySelectorAll("button:enabled")].some((each) => each.textContent === "Save postcards"));
}

browserTest("The first screen's picture comes back", async () => {
  await resize(1100, 500);
  await openWithSteppedClock();
  await expectRecovery();
});

browserTest("A paused dive's picture and sonar come back, and it carries on from the same tick", async () => {
  await resize(1100, 500);
  await openWithSteppedClock();
  await click("Dive");
  await run(() => window.runFrames(4, 250.1));
  await click("Pause");
  await expectRecovery();
  await run(() => window.runFrames(4, 250));
  assert.deepEqual(await texts("dialog[open] h2"), ["Paused"]);
  await click("Carry on");
  await run(() => window.runFrames(1, 100));
  assert.equal(await run(() => window.tickShown), 83);
});

browserTest("The example's five postcards and its big picture come back", async () => {
  await resize(1100, 500);
  await openWithSteppedClock();
  await click("Watch an example");
  await click("Skip to the end");
  await untilDeveloped();
  await expectRecovery();
  assert.deepEqual(await texts(".score dd:not(.standing)"), ["143,998"]);
});

const race = "?dive=IF136S025U5p&rival=pUW36S025U5p";

// Each step changes what some canvas shows. On a phone, the last postcard is scrolled out of sight.
const tour = [
  async () => {},
  () => watch(race),
  () => click("Pause"),
  () => click("Skip to the end"),
  () => run(() => document.querySelector(".strip").scrollTo(999, 0)),
  () => run(() => document.querySelector(".strip button").click()),
  () => click("Dive sites"),
];

browserTest("A restart at any step of a visit, with painting under way, changes nothing that's seen", async () => {
  await resize(320, 568);
  await openWithSteppedClock();
  const screens = [];
  for (const step of tour) {
    await step();
    await untilIdle();
    screens.push(await screenshot());
  }

  await openWithSteppedClock();
  for (const [i, step] of tour.entries()) {
    await step();
    await restartGraphics();
    await expectScreen(screens[i]);

    // Both visits have to paint the same tiles, or a later screen could be sharper in one of them.
    await untilIdle();
  }
});
