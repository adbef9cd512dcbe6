#!/usr/bin/env node
// Opens a friend's link at odd addresses. A page test is always served at the top of its site.
import assert from "node:assert/strict";
import { browserTest, click, home, navigate, run, serveFrom, texts } from "./support/chromium.mjs";
import { copyLink, skipToEnd, stepTheClock, untilResults } from "./support/game.mjs";

const { origin } = new URL(home);

// Each of these has a page's path, and the folder that the site is served from.
const places = [["//", "/"], ["//games/shore/", "/games/shore/"], ["///games//shore/index.html", "/games/shore/"]];

for (const [page, folder] of places) {
  browserTest(`A link to ${page} can be raced, and sent back`, async () => {
    serveFrom(folder);
    await navigate(`${origin}${page}?dive=IF136S025U5p`);
    await click("Pause");
    await stepTheClock();
    await click("Try to beat it");
    await run(() => window.runFrames(75, 250));
    await untilResults();
    const outcome = () => texts(".score > dd:first-of-type, .verdict strong, .toast, [role=alert]");
    assert.deepEqual(await outcome(), ["1,814", "Won by 1,333"]);
    assert.equal(await run(() => location.href), origin + page);

    await navigate(await copyLink());
    await skipToEnd();
    assert.deepEqual(await outcome(), ["1,814", "Won by 1,333"]);
  });
}
