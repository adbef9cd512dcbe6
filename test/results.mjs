#!/usr/bin/env node
// Saves and shares a dive's results from the built site. A page test can't look inside a saved picture,
// and is always served at the top of its site.
import assert from "node:assert/strict";
import { browserTest, click, home, navigate, press, run, send, texts, until } from "./support/chromium.mjs";
import { copyLink, holdPainters, openWithSteppedClock, pressAfterFrames, skipToEnd, surface } from "./support/game.mjs";

async function skipTheExample() {
  await navigate(home);
  await click("Watch an example");
  await skipToEnd();
}

browserTest("The example reaches the sea floor with the score that it has outside a browser", async () => {
  await skipTheExample();
  assert.deepEqual(await texts("h1, dd"), ["The sea floor", "143,998", "×1.1 trillion", "98 s", "37"]);
});

browserTest("The saved picture has each postcard, pixel for pixel", async () => {
  await skipTheExample();
  await run(() => {
    const create = URL.createObjectURL;
    URL.createObjectURL = (file) => create((window.saved = file));
  });
  await click("Save postcards");
  await until(() => window.saved !== undefined);
  const matches = await run(async () => {
    const picture = await createImageBitmap(window.saved);
    const sheet = new OffscreenCanvas(picture.width, picture.height).getContext("2d");
    sheet.drawImage(picture, 0, 0);
    return [...document.querySelectorAll(".strip canvas")].map((card, i) => {
      const shown = card.getContext("2d").getImageData(0, 0, 600, 450).data;
      const kept = sheet.getImageData(30 + 630 * i, 30, 600, 450).data;
      return new Set(shown).size > 100 && shown.every((value, at) => value === kept[at]);
    });
  });
  assert.deepEqual(matches, [true, true, true, true, true]);
});

browserTest("The saved picture is signed with the site and the score", async () => {
  await navigate(`${home}?from=mail&dive=EBW2mO01Bc#top`);
  await skipToEnd();
  await run(() => (OffscreenCanvasRenderingContext2D.prototype.fillText = (words) => (window.lastWords = words)));
  await click("Save postcards");
  await until(() => window.lastWords !== undefined);
  assert.equal(await run(() => window.lastWords), "Stay on the Shore · Elephant Bay · 107,432 points");
});

browserTest("A link leads to the site's own folder, and the address stays there afterward", async () => {
  await skipTheExample();
  const [code] = await texts("code");
  const link = await copyLink();
  assert.equal(link, `${home}?dive=${code}`);
  await navigate(link);
  await click("Skip to the end");
  await click("Try to beat it");
  await until(() => location.search === "");
  assert.equal(await run(() => location.href), home);
});

browserTest("A race's winner is found though no worker answers, and its link gives the same winner", async () => {
  await openWithSteppedClock();
  await click("Watch an example");
  await run(() => window.runFrames(12, 250));
  await click("Try to beat it");
  await pressAfterFrames(50);
  await holdPainters();
  await surface();
  const [code, verdict] = [await texts("code"), await texts(".verdict > *")];
  assert.equal(verdict[1], "Rival 143,998");
  const link = await copyLink();
  assert(link.startsWith(`${home}?dive=${code}&rival=Jk10mO`), link);
  await navigate(link);
  await skipToEnd();
  assert.deepEqual(await texts(".verdict > *"), verdict);
});

browserTest("A refused copy leaves just the code selected, and in view, with no need of a mouse", async () => {
  await send("Browser.setPermission", { permission: { name: "clipboard-write" }, setting: "denied" });
  const refusals = {
    "Copy code": () => {},

    // Over plain HTTP there's no clipboard, so the page tries the older way, which is refused too.
    "Copy link": () => {
      delete Navigator.prototype.clipboard;
      document.execCommand = () => false;
    },
  };
  for (const [label, refuse] of Object.entries(refusals)) {
    await navigate(`${home}?dive=IF136S025U5p`);
    await skipToEnd();
    await run(refuse);
    await run((wanted) => {
      getSelection().selectAllChildren(document.querySelector("h1"));
      [...document.querySelectorAll("button")].find((each) => each.textContent === wanted).focus();
    }, label);
    await press("Enter");
    await until(() => document.body.textContent.includes("wouldn't copy"));
    assert.equal(await run(() => getSelection().toString()), "IF136S025U5p");
    await until(() => {
      const { x, bottom } = getSelection().getRangeAt(0).getBoundingClientRect();
      return document.elementFromPoint(x + 1, bottom - 1)?.tagName === "CODE";
    });
  }
});
