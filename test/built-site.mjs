#!/usr/bin/env node
// Plays the built site from a subfolder in a real Chromium. Page tests can't do that: they're served
// at the top of a site, have no workers or real frames, and can't hear notes or look inside a saved
// picture.
import assert from "node:assert/strict";
import {
  browserTest, click, filesServed, home, navigate, press, resize, run, send, texts, until, withhold,
} from "./support/chromium.mjs";
import {
  choose, copyLink, openWithSteppedClock, skipToEnd, surface, untilIdle, untilResults, watch,
} from "./support/game.mjs";

browserTest("A dive plays notes until it's muted", async () => {
  await navigate(home);
  await run(() => {
    const start = OscillatorNode.prototype.start;
    window.notes = 0;
    OscillatorNode.prototype.start = function (when) {
      window.notes += 1;
      start.call(this, when);
    };
  });
  await click("Watch an example");
  await until(() => window.notes > 0);
  await click("Mute");
  await until(() => document.querySelector("[aria-label=Mute]").ariaPressed === "true");
  const notes = await run(() => window.notes);

  // A beat comes with every third survey, and each survey changes the score.
  for (let survey = 0; survey < 7; survey += 1) {
    const [score] = await texts("#score");
    await until((before) => document.querySelector("#score").textContent !== before, score);
  }
  assert.equal(await run(() => window.notes), notes);
});

async function skipTheExample() {
  await navigate(home);
  await click("Watch an example");
  await skipToEnd();
}

browserTest("The example reaches the sea floor with the score that it has outside a browser", async () => {
  await skipTheExample();
  assert.deepEqual(await texts("h1, dd"), ["The sea floor", "143,998", "×1.1 trillion", "98 s", "37"]);
});

browserTest("The saved picture has each postcard, pixel for pixel", async () => {
  await skipTheExample();
  await run(() => {
    const create = URL.createObjectURL;
    URL.createObjectURL = (file) => create((window.saved = file));
  });
  await click("Save postcards");
  await until(() => window.saved !== undefined);
  const matches = await run(async () => {
    const picture = await createImageBitmap(window.saved);
    const sheet = new OffscreenCanvas(picture.width, picture.height).getContext("2d");
    sheet.drawImage(picture, 0, 0);
    return [...document.querySelectorAll(".strip canvas")].map((card, i) => {
      const shown = card.getContext("2d").getImageData(0, 0, 600, 450).data;
      const kept = sheet.getImageData(30 + 630 * i, 30, 600, 450).data;
      return new Set(shown).size > 100 && shown.every((value, at) => value === kept[at]);
    });
  });
  assert.deepEqual(matches, [true, true, true, true, true]);
});

browserTest("A link leads to the site's own folder, and the address stays there afterward", async () => {
  await skipTheExample();
  const [code] = await texts("code");
  const link = await copyLink();
  assert.equal(link, `${home}?dive=${code}`);
  await navigate(link);
  await click("Skip to the end");
  await click("Try to beat it");
  await until(() => location.search === "");
  assert.equal(await run(() => location.href), home);
});

// Presses after a few frames, and returns the tick that the stage was showing.
function pressAfterFrames(milliseconds) {
  return run(async (length) => {
    await window.runFrames(4, length);
    const shown = window.tickShown;
    document.querySelector("#helm").dispatchEvent(new PointerEvent("pointerdown", { bubbles: true }));
    await window.runFrames(2, 50);
    return shown;
  }, milliseconds);
}

// Ends the dive, and reads its presses from the replay code.
async function pressesMade() {
  await surface();
  const [code] = await texts("code");
  const digits = "0123456789ABCDEFGHIJKLMNOPQRSTUVWXYZabcdefghijklmnopqrstuvwxyz";
  const words = code.match(/../g).map(([high, low]) => 62 * digits.indexOf(high) + digits.indexOf(low));
  return words.slice(4);
}

for (const direction of ["Clockwise", "Counterclockwise"]) {
  browserTest(`${direction}, a press goes where the pointer is shown, at any frame rate and from any start`, async () => {
    await openWithSteppedClock();
    await choose(direction);
    const isMirrored = direction === "Counterclockwise";
    for (const start of ["Dive", "Dive again"]) {
      await click(start);
      const shown = [];
      for (const milliseconds of [203, 7, 17, 41, 900]) {
        shown.push(await pressAfterFrames(milliseconds));
        await click("Pause");
        await click("Carry on");
        shown.push(await pressAfterFrames(milliseconds));
      }
      assert.deepEqual(await pressesMade(), shown);
      assert.equal(await run(() => window.isMirrored), isMirrored);
      assert.equal((await texts("header .caption"))[0].includes("Counterclockwise"), isMirrored);
    }
  });
}

browserTest("A race that's begun during a replay has a note for its first press", async () => {
  await openWithSteppedClock();
  await run(() => {
    const start = OscillatorNode.prototype.start;
    window.pitches = [];
    OscillatorNode.prototype.start = function (when) {
      window.pitches.push(Math.round(this.frequency.value));
      start.call(this, when);
    };
  });
  await click("Watch an example");
  await until(() => window.runFrames(1, 250).then(() => window.pitches.length > 0));
  await run(() => window.runFrames(12, 250));
  await click("Try to beat it");
  await run(() => (window.pitches = []));
  await pressAfterFrames(50);
  await until(() => window.pitches.includes(1319));
});

browserTest("A race's winner is found though no worker answers, and its link gives the same winner", async () => {
  await openWithSteppedClock();
  await click("Watch an example");
  await run(() => window.runFrames(12, 250));
  await click("Try to beat it");
  await pressAfterFrames(50);
  await holdPainters();
  await surface();
  const [code, verdict] = [await texts("code"), await texts(".verdict > *")];
  assert.equal(verdict[1], "Rival 143,998");
  const link = await copyLink();
  assert(link.startsWith(`${home}?dive=${code}&rival=Jk10mO`), link);
  await navigate(link);
  await skipToEnd();
  assert.deepEqual(await texts(".verdict > *"), verdict);
});

browserTest("Old tiles are freed on the way down", async () => {
  await openWithSteppedClock();
  await run(() => {
    const [create, close] = [createImageBitmap, ImageBitmap.prototype.close];
    [window.made, window.freed] = [0, 0];
    window.createImageBitmap = (pixels) => ((window.made += 1), create(pixels));
    ImageBitmap.prototype.close = function () {
      window.freed += 1;
      close.call(this);
    };
  });
  await click("Watch an example");
  for (let level = 0; level < 12; level += 1) {
    const before = await run(() => window.made);
    await run(() => window.runFrames(10, 250));
    await until(async (earlier) => {
      const made = window.made;
      await new Promise((resolve) => setTimeout(resolve, 100));
      return made > earlier && made === window.made;
    }, before);

    // The atlas has room for 400 tiles, under 300 more are wanted at once, and each is two images.
    const kept = await run(() => window.made - window.freed);
    assert(kept < 2 * 700, `${kept} images are kept at level ${level}`);
  }
});

// The middle row of the first view goes through the set, where there's no blue.
function untilIslandShows() {
  return until(() => {
    const stage = document.querySelector("#stage");
    const row = stage.getContext("2d").getImageData(0, stage.height / 2, stage.width, 1);
    return row.data.some((value, at) => at % 4 === 2 && value === 0);
  });
}

browserTest("The painter runs as Wasm", async () => {
  await openWithSteppedClock();
  await untilIslandShows();
  assert(filesServed().some((file) => file.endsWith(".wasm")));
});

browserTest("The page says so while any part of the painter is missing, and recovers by itself", async () => {
  for (const part of [/\.wasm$/, /worker.*\.js$/]) {
    withhold(part);
    await navigate(home);
    await until(() => document.querySelector("[role=alert]")?.textContent.includes("picture"));
    withhold(undefined);
    await until(() => document.querySelector("[role=alert]") === null);
    await untilIslandShows();
  }
});

function untilNotice(isShown) {
  return until((wanted) => document.body.textContent.includes("picture couldn't be loaded") === wanted, isShown);
}

// Lets twenty seconds go by, and checks that a dive at the Island hasn't begun.
async function expectWaiting() {
  await run(() => window.runFrames(80, 250));
  assert.deepEqual(await texts("dialog[open] h2"), ["Paused"]);
  assert.deepEqual(await texts("#score"), ["0"]);
  assert.equal(await run(() => document.querySelector("[aria-label=Air]").ariaValueNow), "100");
  assert.equal(await run(() => window.tickShown), 50);
}

browserTest("Without the picture a dive waits at its first tick, and then for its player", async () => {
  withhold(/\.wasm$/);
  await openWithSteppedClock();
  await untilNotice(true);
  await click("Dive");
  await expectWaiting();
  assert.match((await texts("dialog"))[0], /The picture couldn't be loaded/);

  // Chromium closes a dialog by itself at a second Escape, unless the page stops it.
  await click("Carry on");
  for (const key of ["Escape", "Escape", "Escape", "p", "Enter"]) await press(key);
  await expectWaiting();
  withhold(undefined);
  await untilNotice(false);
  await expectWaiting();
  await click("Carry on");
  await run(() => window.runFrames(60, 250));
  await untilResults();
  assert.deepEqual(await texts("h1, .score dd:not(.standing), code"), ["Swallowed by the black", "7", "HN106I00"]);
});

browserTest("Without the picture a replay pauses, and can be skipped to its end", async () => {
  withhold(/\.wasm$/);
  await navigate(`${home}?dive=IF136S025U5p`);
  await untilNotice(true);
  assert.deepEqual(await texts("dialog[open] h2"), ["Paused"]);
  await skipToEnd();
  assert.deepEqual(await texts(".score dd:not(.standing)"), ["481"]);

  // The friend's code leaves the address as the player's own dive starts, even though that waits.
  await click("Try to beat it");
  await until(() => location.search === "" && document.querySelector("dialog[open]") !== null);
});

// Keeps the workers from getting any more jobs.
function holdPainters() {
  return run(() => {
    const post = Worker.prototype.postMessage;
    window.held = 0;
    Worker.prototype.postMessage = () => (window.held += 1);
    window.stopHolding = () => (Worker.prototype.postMessage = post);
  });
}

// Leaves a dive at its first tick, with all the tiles that it needs so far but no worker. A worker
// ends if its job is called off, as a postcard's is when the player leaves the results.
async function diveWithNoWorker() {
  await send("Emulation.setHardwareConcurrencyOverride", { hardwareConcurrency: 1 });
  await openWithSteppedClock();
  await untilIslandShows();
  await click("Dive");
  await untilIdle();
  await click("Pause");
  await untilIdle();
  await holdPainters();
  await click("Surface now");
  await until(() => window.held > 0);
  withhold(/worker.*\.js$/);
  await click("Dive again");
  await run(() => window.stopHolding());
}

browserTest("A dive that loses its picture pauses, and later goes on from the same tick", async () => {
  await diveWithNoWorker();
  await until(async () => {
    await window.runFrames(1, 100);
    return document.body.textContent.includes("picture couldn't be loaded");
  });
  const tick = await run(() => window.runFrames(2, 0).then(() => window.tickShown));
  assert(tick > 50);
  await run(() => window.runFrames(10, 250));
  withhold(undefined);
  await untilNotice(false);
  await run(() => window.runFrames(10, 250));
  assert.equal(await run(() => window.tickShown), tick);
  await click("Carry on");
  await run(() => window.runFrames(1, 100.1));
  assert.equal(await run(() => window.tickShown), tick + 3);
});

browserTest("Each way to start waits, and the picture comes back even if only a postcard missed it", async () => {
  await diveWithNoWorker();
  await click("Pause");
  for (const start of [["Dive again"], ["Dive sites", "Dive"]]) {
    await click("Surface now");
    await untilNotice(true);
    for (const label of start) await click(label);
    await expectWaiting();
  }
  withhold(undefined);
  await untilNotice(false);
  await expectWaiting();
});

browserTest("A dive goes on for as long as one worker paints, though no other can be loaded", async () => {
  await send("Emulation.setHardwareConcurrencyOverride", { hardwareConcurrency: 4 });
  let workers = 0;
  withhold({ test: (path) => /worker.*\.js$/.test(path) && (workers += 1) > 1 });
  await openWithSteppedClock();
  await click("Dive");
  await until(async () => {
    await window.runFrames(1, 50);
    return document.querySelector("dialog, [role=alert]") !== null || window.tickShown >= 140;
  });
  assert.deepEqual(await texts("dialog, [role=alert]"), []);
  assert(workers > 3, "the page should have tried for more workers");
});

browserTest("A refused copy leaves just the code selected, and in view, with no need of a mouse", async () => {
  await send("Browser.setPermission", { permission: { name: "clipboard-write" }, setting: "denied" });
  const refusals = {
    "Copy code": () => {},

    // Over plain HTTP there's no clipboard, so the page tries the older way, which is refused too.
    "Copy link": () => {
      delete Navigator.prototype.clipboard;
      document.execCommand = () => false;
    },
  };
  for (const [label, refuse] of Object.entries(refusals)) {
    await navigate(`${home}?dive=IF136S025U5p`);
    await skipToEnd();
    await run(refuse);
    await run((wanted) => {
      getSelection().selectAllChildren(document.querySelector("h1"));
      [...document.querySelectorAll("button")].find((each) => each.textContent === wanted).focus();
    }, label);
    await press("Enter");
    await until(() => document.body.textContent.includes("wouldn't copy"));
    assert.equal(await run(() => getSelection().toString()), "IF136S025U5p");
    await until(() => {
      const { x, bottom } = getSelection().getRangeAt(0).getBoundingClientRect();
      return document.elementFromPoint(x + 1, bottom - 1)?.tagName === "CODE";
    });
  }
});

browserTest("Tiles are painted ahead of a gliding view, so a slow device has them in time", async () => {
  await resize(1280, 800);
  await openWithSteppedClock();
  await watch("RG11L80J9iAdBkCiCmE3EOFAFPGJGuH3ICIGJ6JCJPJjKO");

  // The dive goes from depth 600 to 1310, with its last press at 1264. Nothing is painted after 1266.
  await run(() => window.runFrames(111, 200.001));
  assert.equal(await run(() => window.tickShown), 1266);
  await untilIdle();
  await holdPainters();
  await run(() => window.runFrames(13, 100));

  // At 1306 level 18 is fading in, so its tiles are the ones that are drawn faintly.
  const covered = await run(async () => {
    const draw = CanvasRenderingContext2D.prototype.drawImage;
    const areas = new Map();
    CanvasRenderingContext2D.prototype.drawImage = function (...values) {
      const [x, y, width, height] = values.slice(5);
      const inside = (from, size, limit) => Math.max(Math.min(from + size, limit) - Math.max(from, 0), 0);
      if (this.globalAlpha < 1) areas.set(values[0], inside(x, width, 1280) * inside(y, height, 800));
      draw.apply(this, values);
    };
    await window.runFrames(1, 33.4);
    return { tick: window.tickShown, area: [...areas.values()].reduce((sum, area) => sum + area, 0) };
  });
  assert.deepEqual(covered, { tick: 1306, area: 1280 * 800 });
});
