#!/usr/bin/env node
// Pinches the built site on an emulated phone. A page test has no way to zoom.
import assert from "node:assert/strict";
import { browserTest, click, press, resize, run, send, texts, until } from "./support/chromium.mjs";
import { choose, openWithSteppedClock, remember, surface, untilResults } from "./support/game.mjs";

async function openPhone(width, height) {
  await resize(width, height, { mobile: true });
  await send("Emulation.setTouchEmulationEnabled", { enabled: true });
  await openWithSteppedClock();
}

function touch(type, ...points) {
  return send("Input.dispatchTouchEvent", { type, touchPoints: points.map(([x, y], id) => ({ x, y, id })) });
}

// Moves two fingers in the middle of the screen from one gap to another, as parts of its width.
async function pinch(from, to) {
  const { width, height } = await run(() => ({ width: visualViewport.width, height: visualViewport.height }));
  const fingers = (gap) => [-0.5, 0.5].map((side) => [width * (0.5 + side * gap), height / 2]);
  await touch("touchStart", ...fingers(from));
  for (let step = 1; step <= 8; step += 1) {
    const shrunk = (await run(() => visualViewport.width)) / width;
    const points = fingers(from + ((to - from) * step) / 8);
    await touch("touchMove", ...points.map(([x, y]) => [x * shrunk, y * shrunk]));
    await run(() => window.runFrames(1, 0));
  }
  await touch("touchEnd");
  await run(() => window.runFrames(2, 0));
}

async function zoomIn() {
  await pinch(0.4, 0.8);
  assert((await run(() => visualViewport.scale)) > 1.3, "a pinch should zoom in");
}

async function zoomOut() {
  await pinch(0.9, 0.2);
  assert.equal(await run(() => visualViewport.scale), 1, "a pinch should zoom out");
}

async function tapAt(tick) {
  await runTo(tick);
  await touch("touchStart", [100, 300]);
  await touch("touchEnd");
}

async function runTo(tick) {
  const shown = await run(() => window.runFrames(2, 0).then(() => window.tickShown));
  await run((count) => window.runFrames(count, 1000.001 / 30), tick - shown);
  assert.equal(await run(() => window.tickShown), tick);
}

// The dive stays at this tick until the player has pinched out and carried on.
async function waitAt(tick) {
  await run(() => window.runFrames(4, 250));
  assert.equal(await run(() => window.tickShown), tick);
  assert.match((await texts("dialog[open] [role=alert]")).join(), /Pinch out/);
  await zoomOut();
  await run(() => window.runFrames(4, 250));
  assert.equal(await run(() => window.tickShown), tick);
  assert.deepEqual(await texts("[role=alert]"), []);
  await click("Carry on");
}

async function outcome() {
  await untilResults();
  return texts("h1, .score dd:not(.standing), code");
}

browserTest("A dive from a first screen that's zoomed in waits, and pinching out doesn't steer it", async () => {
  await openPhone(375, 667);
  await zoomIn();
  await click("Dive");
  await waitAt(50);
  await run(() => window.runFrames(60, 250));
  assert.deepEqual(await outcome(), ["Swallowed by the black", "7", "HN106I00"]);
});

browserTest("The results and the first screen can still be pinched in and out after a dive", async () => {
  await openPhone(375, 667);
  await click("Dive");
  await run(() => window.runFrames(60, 250));
  await untilResults();
  await zoomIn();
  await zoomOut();
  await click("Dive sites");
  await zoomIn();
  await zoomOut();
});

browserTest("A dive waits if the pause menu or the results were zoomed in, and scores the same", async () => {
  await openPhone(375, 667);
  await choose("Lightning Point");
  await click("Dive");
  await diveWithAZoomedPause();
  await zoomIn();
  await click("Dive again");
  await waitAt(330);
  await diveWithAZoomedPause();
});

async function diveWithAZoomedPause() {
  await tapAt(340);
  await runTo(350);
  await click("Pause");
  await zoomIn();
  await click("Carry on");
  await waitAt(350);
  await tapAt(361);
  await runTo(400);
  await surface();
  assert.deepEqual(await outcome(), ["Back at the surface", "481", "IF136S025U5p"]);
}

// Names whichever of these isn't wholly on screen. The stage stands for its circle.
function offScreen(...selectors) {
  return run((wanted) => {
    const { offsetLeft, offsetTop, width, height } = visualViewport;
    return wanted.filter((selector) => {
      let box = document.querySelector(selector).getBoundingClientRect();
      if (selector === "#stage") {
        const radius = 0.46 * Math.min(box.width, box.height);
        box = new DOMRect(box.width / 2 - radius, box.height / 2 - radius, 2 * radius, 2 * radius);
      }
      const [right, bottom] = [offsetLeft + width, offsetTop + height];
      return box.left < offsetLeft || box.top < offsetTop || box.right > right || box.bottom > bottom;
    });
  }, selectors);
}

// Each of these has the clicks that lead to a screen, and the button there that gets a dive going.
const surfacing = ["Pause", "Surface now"];
const waysIn = [
  [[], "Dive"],
  [["Dive"], undefined],
  [["Dive", "Pause"], "Carry on"],
  [["Dive", ...surfacing], "Dive again"],
  [["Watch your best here"], "Try to beat it"],
  [["Watch your best here", "Pause"], "Try to beat it"],
  [["Watch your best here", "Pause", "Skip to the end"], "Try to beat it"],
  [[], "Race your best here"],
  [["Race your best here", ...surfacing], "Race again"],
];

browserTest("However a dive is zoomed, it runs with all in view, or says on screen why it's waiting", async () => {
  const windows = [[375, 667], [320, 568], [800, 380], [414, 628]];
  const scales = [1.7, 1.03, 5, 1.002, 2.5];
  let turn = 0;
  await remember({ logbook: { bests: { lightning: { score: 481, code: "IF136S025U5p" } } } });
  await openPhone(375, 667);
  await choose("Lightning Point");
  for (const [clicks, button] of [...waysIn, ...waysIn]) {
    turn += 1;
    const [size, scale] = [windows[turn % windows.length], scales[turn % scales.length]];
    const place = `${size} at ${scale} times, after ${[...clicks, button]}`;
    await resize(...size, { mobile: true });
    for (const label of clicks) await click(label);
    await run(() => window.runFrames(2, 0));
    await send("Emulation.setPageScaleFactor", { pageScaleFactor: scale });
    if (button) await click(button);
    await run(() => window.runFrames(3, 100));
    if ((await run(() => window.tickShown)) === 330) {
      for (const corner of ["start", "end"]) {
        await run((side) => document.querySelector("main").scrollIntoView({ block: side, inline: side }), corner);
        await run(() => window.runFrames(2, 0));
        assert.deepEqual(await offScreen("dialog[open] [role=alert]"), [], place);
      }
      await send("Emulation.setPageScaleFactor", { pageScaleFactor: 1 });
      await until(() => document.querySelector("[role=alert]") === null);
      await click("Carry on");
      await runTo(333);
    }
    assert.deepEqual(await offScreen("#stage", "#score", "[aria-label=Air]", "[aria-label=Pause]"), [], place);
    await send("Emulation.setPageScaleFactor", { pageScaleFactor: 1 });
    for (const label of [...surfacing, "Dive sites"]) await click(label);
  }
});

browserTest("A replay has nobody to steer it, so it plays on while it's zoomed in", async () => {
  await openPhone(375, 667);
  await zoomIn();
  await click("Watch an example");
  await runTo(60);
  await zoomOut();
  await runTo(70);
});

browserTest("No key carries on a dive that's zoomed in, but it can be surfaced and replayed", async () => {
  await openPhone(375, 667);
  await click("Dive");
  await runTo(80);
  await click("Pause");
  await send("Emulation.setPageScaleFactor", { pageScaleFactor: 1.7 });
  await until(() => document.querySelector("[role=alert]") !== null);
  for (const key of ["p", "Escape"]) {
    await press(key);
    await run(() => window.runFrames(4, 250));
    assert.deepEqual(await texts("dialog[open] h2"), ["Paused"]);
  }
  await click("Surface now");
  await untilResults();
  assert.deepEqual(await texts(".score dd, code"), ["60", "New best", "6x101I00"]);
  await click("Replay");
  await run(() => window.runFrames(5, 250));
  await untilResults();
  assert.deepEqual(await texts(".score dd"), ["60", "Your best is 60"]);
  assert((await run(() => visualViewport.scale)) > 1.6);
});
