#!/usr/bin/env node
// Listens for the built site's notes, which a page test can't hear.
import assert from "node:assert/strict";
import { browserTest, click, home, navigate, run, texts, until } from "./support/chromium.mjs";
import { openWithSteppedClock, pressAfterFrames } from "./support/game.mjs";

browserTest("A dive plays notes until it's muted", async () => {
  await navigate(home);
  await run(() => {
    const start = OscillatorNode.prototype.start;
    window.notes = 0;
    OscillatorNode.prototype.start = function (when) {
      window.notes += 1;
      start.call(this, when);
    };
  });
  await click("Watch an example");
  await until(() => window.notes > 0);
  await click("Mute");
  await until(() => document.querySelector("[aria-label=Mute]").ariaPressed === "true");
  const notes = await run(() => window.notes);

  // A beat comes with every third survey, and each survey changes the score.
  for (let survey = 0; survey < 7; survey += 1) {
    const [score] = await texts("#score");
    await until((before) => document.querySelector("#score").textContent !== before, score);
  }
  assert.equal(await run(() => window.notes), notes);
});

browserTest("A race that's begun during a replay has a note for its first press", async () => {
  await openWithSteppedClock();
  await run(() => {
    const start = OscillatorNode.prototype.start;
    window.pitches = [];
    OscillatorNode.prototype.start = function (when) {
      window.pitches.push(Math.round(this.frequency.value));
      start.call(this, when);
    };
  });
  await click("Watch an example");
  await until(() => window.runFrames(1, 250).then(() => window.pitches.length > 0));
  await run(() => window.runFrames(12, 250));
  await click("Try to beat it");
  await run(() => (window.pitches = []));
  await pressAfterFrames(50);
  await until(() => window.pitches.includes(1319));
});
