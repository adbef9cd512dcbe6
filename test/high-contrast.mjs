#!/usr/bin/env node
// Looks at the built site with forced colors, which a page test can't turn on.
import assert from "node:assert/strict";
import {
  choose, click, openWithSteppedClock, photograph, resize, run, runCases, send, until, watch,
} from "./support/chromium.mjs";

// This is WCAG's ratio, which runs from 1 to 21. It asks 3 of a drawing, and 4.5 of text.
function contrast(...colors) {
  const linear = (value) => (value <= 10 ? value / 3295 : ((value / 255 + 0.055) / 1.055) ** 2.4);
  const lights = colors.map(([r, g, b]) => 0.2126 * linear(r) + 0.7152 * linear(g) + 0.0722 * linear(b) + 0.05);
  return Math.max(...lights) / Math.min(...lights);
}

async function open(theme) {
  const features = [{ name: "forced-colors", value: "active" }, { name: "prefers-color-scheme", value: theme }];
  await send("Emulation.setEmulatedMedia", { features });
  await resize(900, 860);
  await openWithSteppedClock();
}

// Names the choices whose inside stands out from the page.
async function marked() {
  const page = (await photograph(".panel"))[0][0];
  const names = await run(() => [...document.querySelectorAll(".choices strong")].map((each) => each.textContent));
  const found = [];
  for (const [i, name] of names.entries()) {
    const colors = (await photograph(".choices label", i)).flat();
    if (colors.filter((color) => contrast(color, page) >= 3).length > colors.length / 2) found.push(name);
  }
  return found;
}

async function markTheChoices(theme) {
  console.log(`In a ${theme} theme, just the chosen site and direction are marked, wherever the focus is.`);
  await open(theme);
  await choose("Elephant Bay");
  await choose("Counterclockwise");
  await run(() => document.activeElement.blur());
  assert.deepEqual(await marked(), ["Elephant Bay", "Counterclockwise"]);
  await run(() => document.querySelector("#pasted").focus());
  assert.deepEqual(await marked(), ["Elephant Bay", "Counterclockwise"]);
}

// Runs a race at the Island until half of its air is gone.
async function runShortOfAir() {
  await watch("?dive=HN106I00&rival=HN106I00");
  await run(() => window.runFrames(36, 250));
  await until(() => document.getAnimations().length === 0);
}

async function fillTheBars(theme) {
  console.log(`In a ${theme} theme, the full part of each bar stands out from the empty part.`);
  await open(theme);
  await runShortOfAir();
  for (const name of ["Air", "Depth"]) {
    const rows = await photograph(`[aria-label=${name}] > div`);
    const middle = rows[rows.length >> 1];
    assert(contrast(middle[5], middle.at(-8)) >= 4.5, `${name} is ${middle[5]} on ${middle.at(-8)}`);
  }
}

async function showTheChart() {
  await watch("?dive=IF136S025U5p&rival=pUW36S025U5p");
  await click("Skip to the end");
  await until(() => document.querySelector("figure") !== null);
  await run(() => document.querySelector("figure").scrollIntoView());
}

// Returns the most that an element changes any pixel, by looking with it and without it.
async function strengthOf(selector, index) {
  const show = (visibility) =>
    run((css, at, value) => (document.querySelectorAll(css)[at].style.visibility = value), selector, index, visibility);
  const shown = (await photograph(selector, index)).flat();
  await show("hidden");
  const hidden = (await photograph(selector, index)).flat();
  await show("");
  return shown.reduce((most, color, i) => Math.max(most, contrast(color, hidden[i])), 1);
}

async function drawTheChart(theme) {
  console.log(`In a ${theme} theme, the chart's lines and figures stand out.`);
  await open(theme);
  await showTheChart();
  for (let i = 0; i < 5; i += 1) {
    const strength = await strengthOf("figure :is(polyline, text)", i);
    assert(strength >= 4.5, `part ${i} of the chart has a contrast of ${strength}`);
  }
}

const cases = [markTheChoices, fillTheBars, drawTheChart];
await runCases(...["light", "dark"].flatMap((theme) => cases.map((each) => () => each(theme))));
