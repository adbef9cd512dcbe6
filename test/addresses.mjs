#!/usr/bin/env node
// Opens a friend's link at odd addresses. A page test is always served at the top of its site.
import assert from "node:assert/strict";
import { click, home, run, runCases, send, serveFrom, texts } from "./support/chromium.mjs";
import { copyLink, skipToEnd, stepTheClock, untilResults } from "./support/game.mjs";

const { origin } = new URL(home);

async function raceFrom(page, folder) {
  console.log(`A link to ${page} can be raced, and sent back.`);
  serveFrom(folder);
  await send("Page.navigate", { url: `${origin}${page}?dive=IF136S025U5p` });
  await click("Pause");
  await stepTheClock();
  await click("Try to beat it");
  await run(() => window.runFrames(75, 250));
  await untilResults();
  const outcome = () => texts(".score > dd:first-of-type, .verdict strong, .toast, [role=alert]");
  assert.deepEqual(await outcome(), ["1,814", "Won by 1,333"]);
  assert.equal(await run(() => location.href), origin + page);

  await send("Page.navigate", { url: await copyLink() });
  await skipToEnd();
  assert.deepEqual(await outcome(), ["1,814", "Won by 1,333"]);
}

await runCases(
  () => raceFrom("//", "/"),
  () => raceFrom("//games/shore/", "/games/shore/"),
  () => raceFrom("///games//shore/index.html", "/games/shore/"),
);
