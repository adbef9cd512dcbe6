#!/usr/bin/env node
// Looks at the built site with forced colors, which a page test can't turn on.
import assert from "node:assert/strict";
import { browserTest, click, photograph, resize, run, send, until } from "./support/chromium.mjs";
import { choose, openWithSteppedClock, skipToEnd, watch } from "./support/game.mjs";

// This is WCAG's ratio, which runs from 1 to 21. It asks 3 of a drawing, and 4.5 of text.
function contrast(...colors) {
  const linear = (value) => (value <= 10 ? value / 3295 : ((value / 255 + 0.055) / 1.055) ** 2.4);
  const lights = colors.map(([r, g, b]) => 0.2126 * linear(r) + 0.7152 * linear(g) + 0.0722 * linear(b) + 0.05);
  return Math.max(...lights) / Math.min(...lights);
}

async function open(theme) {
  const features = [{ name: "forced-colors", value: "active" }, { name: "prefers-color-scheme", value: theme }];
  await send("Emulation.setEmulatedMedia", { features });
  await resize(900, 860);
  await openWithSteppedClock();
}

function testInEachTheme(title, body) {
  for (const theme of ["light", "dark"]) browserTest(`In a ${theme} theme, ${title}`, () => body(theme));
}

// Names the choices whose inside stands out from the page.
async function marked() {
  const page = (await photograph(".panel"))[0][0];
  const names = await run(() => [...document.querySelectorAll(".choices strong")].map((each) => each.textContent));
  const found = [];
  for (const [i, name] of names.entries()) {
    const colors = (await photograph(".choices label", i)).flat();
    if (colors.filter((color) => contrast(color, page) >= 3).length > colors.length / 2) found.push(name);
  }
  return found;
}

testInEachTheme("just the chosen site and direction are marked, wherever the focus is", async (theme) => {
  await open(theme);
  await choose("Elephant Bay");
  await choose("Counterclockwise");
  await run(() => document.activeElement.blur());
  assert.deepEqual(await marked(), ["Elephant Bay", "Counterclockwise"]);
  await run(() => document.querySelector("#pasted").focus());
  assert.deepEqual(await marked(), ["Elephant Bay", "Counterclockwise"]);
});

// Runs a race at the Island until half of its air is gone.
async function runShortOfAir() {
  await watch("?dive=HN106I00&rival=HN106I00");
  await run(() => window.runFrames(36, 250));
  await until(() => document.getAnimations().length === 0);
}

testInEachTheme("the full part of each bar stands out from the empty part", async (theme) => {
  await open(theme);
  await runShortOfAir();
  for (const name of ["Air", "Depth"]) {
    const rows = await photograph(`[aria-label=${name}] > div`);
    const middle = rows[rows.length >> 1];
    assert(contrast(middle[5], middle.at(-8)) >= 4.5, `${name} is ${middle[5]} on ${middle.at(-8)}`);
  }
});

async function showTheChart() {
  await watch("?dive=IF136S025U5p&rival=pUW36S025U5p");
  await skipToEnd();
  await run(() => document.querySelector("figure").scrollIntoView());
}

// Returns the most that an element changes any pixel, by looking with it and without it.
async function strengthOf(selector, index) {
  const show = (visibility) =>
    run((css, at, value) => (document.querySelectorAll(css)[at].style.visibility = value), selector, index, visibility);
  const shown = (await photograph(selector, index)).flat();
  await show("hidden");
  const hidden = (await photograph(selector, index)).flat();
  await show("");
  return shown.reduce((most, color, i) => Math.max(most, contrast(color, hidden[i])), 1);
}

testInEachTheme("the chart's lines and figures stand out", async (theme) => {
  await open(theme);
  await showTheChart();
  for (let i = 0; i < 5; i += 1) {
    const strength = await strengthOf("figure :is(polyline, text)", i);
    assert(strength >= 4.5, `part ${i} of the chart has a contrast of ${strength}`);
  }
});

// These are all that's drawn without words, and the words inside a drawing.
const drawings = "svg:not([role=img]), svg[role=img] :not(g), main :is(div, span):empty";

// Describes each drawing on the screen that's hard to see.
async function faintDrawings() {
  const faint = [];
  const parts = await run((css) => [...document.querySelectorAll(css)].map((each) => {
    const { width, height } = each.getBoundingClientRect();
    return width * height > 0 && each.outerHTML.slice(0, 60);
  }), drawings);
  assert(parts.some(Boolean));
  for (const [i, part] of parts.entries()) {
    if (part && (await strengthOf(drawings, i)) < 3) faint.push(part);
  }
  return faint;
}

testInEachTheme("every drawing on every screen stands out from what's behind it", async (theme) => {
  await open(theme);
  const first = await faintDrawings();
  await runShortOfAir();
  const dive = await faintDrawings();
  await click("Mute");
  dive.push(...(await faintDrawings()));

  // The sonar is a picture, whose colors need the dark ground that they were chosen for.
  const sonar = await photograph("#sonar");
  await send("Emulation.setEmulatedMedia", { features: [] });
  assert.deepEqual(sonar[48].slice(8, -8), (await photograph("#sonar"))[48].slice(8, -8));
  await open(theme);
  await showTheChart();
  assert.deepEqual({ first, dive, results: await faintDrawings() }, { first: [], dive: [], results: [] });
});

testInEachTheme("every control that can be on or off shows which it is", async (theme) => {
  const controls = "label:has([type=radio]), [aria-pressed]";
  for (const reach of [undefined, runShortOfAir, showTheChart]) {
    await open(theme);
    await reach?.();
    const count = await run((css) => document.querySelectorAll(css).length, controls);
    assert(count > 0);
    for (let i = 0; i < count; i += 1) {
      const [on, off] = [await lookAt(controls, i, true), await lookAt(controls, i, false)];
      const changed = on.filter((color, at) => off[at] && contrast(color, off[at]) >= 3);
      assert(changed.length > on.length / 20, `control ${i} of ${count} changes ${changed.length} pixels`);
    }
  }
});

// Turns a control on or off in the page's markup alone, so that nothing else on the screen changes.
async function lookAt(selector, index, isOn) {
  await run((css, at, state) => {
    const control = document.querySelectorAll(css)[at];
    if (control.ariaPressed === null) control.control.checked = state;
    else control.ariaPressed = String(state);
    for (const animation of document.getAnimations()) animation.finish();
  }, selector, index, isOn);
  return (await photograph(selector, index)).flat();
}
