// Serves the built site from a subfolder, and drives a real Chromium for the scripts in test/.
import assert from "node:assert/strict";
import { spawn } from "node:child_process";
import { once } from "node:events";
import { mkdtempSync, readFileSync, writeFileSync } from "node:fs";
import { rm } from "node:fs/promises";
import { createServer } from "node:http";
import { tmpdir } from "node:os";
import { extname, join } from "node:path";
import { test } from "node:test";
import { setTimeout as sleep } from "node:timers/promises";

const { SITE, SKIP_FILE, CHROME, CHROME_PATH } = process.env;
const usualFolder = "/games/shore/";
const types = {
  ".css": "text/css",
  ".html": "text/html",
  ".js": "text/javascript",
  ".mjs": "text/javascript",
  ".svg": "image/svg+xml",
  ".wasm": "application/wasm",
};

// All that a case can change. Each gets a new one, with a Chromium of its own.
let visit;

export function filesServed() {
  return visit.served;
}

// Refuses each path that passes the pattern's test, or none if there's no pattern.
export function withhold(pattern) {
  visit.withheld = pattern;
}

export function serveFrom(path) {
  visit.folder = path;
}

const server = createServer((request, response) => {
  const { folder, withheld, served, missing } = visit;

  // Like many servers, this one takes a run of slashes as one.
  const path = request.url.split("?")[0].replace(/\/+/g, "/");
  if (withheld?.test(path)) return response.writeHead(503).end();
  try {
    assert(path.startsWith(folder));
    const file = path.slice(folder.length) || "index.html";
    const body = readFileSync(join(SITE, file));
    served.push(file);
    response.writeHead(200, { "content-type": types[extname(file)] ?? "text/plain" }).end(body);
  } catch {
    missing.push(path);
    response.writeHead(404).end();
  }
}).listen(0, "127.0.0.1").unref();

await once(server, "listening");
export const home = `http://127.0.0.1:${server.address().port}${usualFolder}`;

const flags = [
  "--headless",
  "--mute-audio",
  "--no-sandbox",
  "--disable-background-networking",
  "--disable-gpu-process-crash-limit",
  "--disable-partial-raster", // Otherwise the same screen can differ by a few edge pixels.
  "--remote-debugging-pipe",
  "--window-size=640,480",
];

// Chromium takes commands on one pipe and answers on another, and quits if they're closed.
function startVisit() {
  const profile = mkdtempSync(join(tmpdir(), "shore-"));
  const chromium = spawn(CHROME_PATH ?? CHROME ?? "chromium", [...flags, `--user-data-dir=${profile}`], {
    stdio: ["ignore", "ignore", "ignore", "pipe", "pipe"],
  });

  const [waiting, errors] = [new Map(), []];
  let unread = "";
  chromium.stdio[4].setEncoding("utf8").on("data", (text) => {
    const messages = (unread + text).split("\0");
    unread = messages.pop();
    for (const message of messages.map((each) => JSON.parse(each))) {
      if (message.method === "Runtime.exceptionThrown") errors.push(message.params.exceptionDetails);
      waiting.get(message.id)?.(message);
    }
  });
  visit = { profile, chromium, waiting, errors, folder: usualFolder, served: [], missing: [] };
}

async function openTab() {
  await once(visit.chromium, "spawn");
  const { targetId } = await send("Target.createTarget", { url: "about:blank" });
  visit.sessionId = (await send("Target.attachToTarget", { targetId, flatten: true })).sessionId;
  await send("Runtime.enable");
  await send("Emulation.setFocusEmulationEnabled", { enabled: true });
  await send("Page.setDownloadBehavior", { behavior: "deny" });
}

async function endVisit() {
  const { chromium, profile } = visit;
  for (const pipe of chromium.stdio) pipe?.destroy();
  if (chromium.pid && chromium.exitCode === null) await once(chromium, "exit");

  // Chromium's helpers can go on writing to the profile for a moment.
  await rm(profile, { recursive: true, force: true, maxRetries: 20 });
}

// Adds a case, which starts in a fresh browser. It also fails if the page throws, or asks for a file
// that isn't there.
export function browserTest(title, body) {
  test(title, async (context) => {
    startVisit();
    const { missing, errors } = visit;
    try {
      await openTab();
      await body();
      assert.deepEqual({ missing, errors }, { missing: [], errors: [] });
    } catch (error) {
      if (visit.chromium.pid === undefined && error.code === "ENOENT") {
        writeFileSync(SKIP_FILE, "Chromium wasn't found.");
        return context.skip();
      }
      console.error({ missing, errors });
      throw error;
    } finally {
      await endVisit();
    }
  });
}

export async function send(method, params = {}) {
  const { chromium, waiting, sessionId } = visit;
  const id = waiting.size + 1;
  chromium.stdio[3].write(`${JSON.stringify({ id, sessionId, method, params })}\0`);
  const { result, error } = await new Promise((resolve) => waiting.set(id, resolve));
  assert.equal(error ?? result.exceptionDetails, undefined);
  return result;
}

export function navigate(url) {
  return send("Page.navigate", { url });
}

// Runs a function in the page.
export async function run(code, ...values) {
  const expression = `(${code})(...${JSON.stringify(values)})`;
  const options = { awaitPromise: true, returnByValue: true, userGesture: true };
  return (await send("Runtime.evaluate", { expression, ...options })).result.value;
}

export async function until(code, ...values) {
  const deadline = Date.now() + 90_000;
  while (!(await run(code, ...values))) {
    assert(Date.now() < deadline, `this never came true: ${code} ${values}`);
    await sleep(100);
  }
}

// Waits for the button to be there and enabled, and clicks it.
export function click(label) {
  return until((wanted) => {
    const button = [...document.querySelectorAll("button:enabled")].find(
      (each) => (each.ariaLabel ?? each.textContent) === wanted,
    );
    button?.click();
    return button !== undefined;
  }, label);
}

const keys = {
  Enter: { code: "Enter", windowsVirtualKeyCode: 13, text: "\r" },
  Escape: { code: "Escape", windowsVirtualKeyCode: 27 },
  p: { code: "KeyP", windowsVirtualKeyCode: 80, text: "p" },
};

export async function press(key) {
  for (const type of ["keyDown", "keyUp"]) await send("Input.dispatchKeyEvent", { type, key, ...keys[key] });
}

export function texts(selector) {
  return run((css) => [...document.querySelectorAll(css)].map((each) => each.textContent), selector);
}

// Returns the colors that are on the screen where this element is, in rows of [red, green, blue].
export async function photograph(selector, index = 0) {
  const { data } = await send("Page.captureScreenshot", { optimizeForSpeed: true });
  const [width, bytes] = await run(async (png, css, at) => {
    const box = document.querySelectorAll(css)[at].getBoundingClientRect();
    const picture = await createImageBitmap(new Blob([Uint8Array.from(atob(png), (each) => each.charCodeAt(0))]));
    const sheet = new OffscreenCanvas(Math.max(box.width, 1), Math.max(box.height, 1));
    const pen = sheet.getContext("2d", { willReadFrequently: true });
    pen.drawImage(picture, -Math.round(box.x), -Math.round(box.y));
    return [sheet.width, pen.getImageData(0, 0, sheet.width, sheet.height).data.join()];
  }, data, selector, index);
  const values = bytes.split(",").map(Number);
  const colors = Array.from({ length: values.length / 4 }, (_, i) => values.slice(4 * i, 4 * i + 3));
  return Array.from({ length: colors.length / width }, (_, y) => colors.slice(y * width, (y + 1) * width));
}

export function resize(width, height, { mobile = false } = {}) {
  return send("Emulation.setDeviceMetricsOverride", { width, height, deviceScaleFactor: 1, mobile });
}
