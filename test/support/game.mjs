// The steps that the scripts in test/ take in the game.
import { click, home, navigate, run, until } from "./chromium.mjs";

// Leaves these in the browser's storage, as an earlier visit would have.
export async function remember(values) {
  await navigate(home);
  await run((saved) => {
    for (const [key, value] of Object.entries(saved)) localStorage.setItem(key, JSON.stringify(value));
  }, values);
}

export async function openWithSteppedClock() {
  await navigate(home);
  await until(() => document.querySelector("#pasted") !== null);
  await stepTheClock();
}

// Makes the page's clock stand still, except that `runFrames` gives some of the browser's real frames
// a length. That returns between two frames, as a person's press would come.
export async function stepTheClock() {
  await run(async () => {
    const request = requestAnimationFrame;
    let [real, now, lengths] = [0, performance.now(), []];
    window.requestAnimationFrame = (callback) =>
      request((time) => {
        if (time !== real) [real, now] = [time, now + (lengths.pop() ?? 0)];
        callback(now);
      });
    window.runFrames = async (count, milliseconds) => {
      lengths = Array(count).fill(milliseconds);
      while (lengths.length > 0) await new Promise(request);
      await new Promise((resolve) => setTimeout(resolve));
    };

    // The pointer is all that's drawn turned, and it goes round once in 64 ticks.
    const rotate = CanvasRenderingContext2D.prototype.rotate;
    CanvasRenderingContext2D.prototype.rotate = function (angle) {
      window.tickShown = Math.floor((angle * 32) / Math.PI + 1e-6);
      window.isMirrored = this.getTransform().a < 0;
      rotate.call(this, angle);
    };
    await window.runFrames(3, 0);
  });
}

// Waits until nothing has been painted for a second.
export function untilIdle() {
  return run(async () => {
    // It takes a frame for the stage to ask for tiles, and on a busy machine that can be slow.
    await window.runFrames(3, 0);
    const create = createImageBitmap;
    let last = performance.now();
    window.createImageBitmap = (pixels) => ((last = performance.now()), create(pixels));
    while (performance.now() < last + 1000) await new Promise((resolve) => setTimeout(resolve, 50));
  });
}

// Chooses a site or a direction on the first screen.
export function choose(name) {
  return until((wanted) => {
    const label = [...document.querySelectorAll("label strong")].find((each) => each.textContent === wanted);
    label?.click();
    return label !== undefined;
  }, name);
}

// Puts a code or a link in the first screen's form, and watches it.
export async function watch(text) {
  await run((pasted) => {
    const field = document.querySelector("#pasted");
    field.value = pasted;
    field.dispatchEvent(new InputEvent("input", { bubbles: true }));
  }, text);
  await click("Watch");
}

export function untilResults() {
  return until(() => document.querySelector("code") !== null);
}

export async function surface() {
  await click("Pause");
  await click("Surface now");
  await untilResults();
}

export async function skipToEnd() {
  await click("Skip to the end");
  await untilResults();
}

// Presses Copy link, and returns what would have gone to the clipboard.
export async function copyLink() {
  await run(() => {
    window.copied = undefined;
    navigator.clipboard.writeText = async (text) => (window.copied = text);
  });
  await click("Copy link");
  await until(() => window.copied !== undefined);
  return run(() => window.copied);
}

// Presses after a few frames, and returns the tick that the stage was showing.
export function pressAfterFrames(milliseconds) {
  return run(async (length) => {
    await window.runFrames(4, length);
    const shown = window.tickShown;
    document.querySelector("#helm").dispatchEvent(new PointerEvent("pointerdown", { bubbles: true }));
    await window.runFrames(2, 50);
    return shown;
  }, milliseconds);
}

// Keeps the workers from getting any more jobs.
export function holdPainters() {
  return run(() => {
    const post = Worker.prototype.postMessage;
    window.held = 0;
    Worker.prototype.postMessage = () => (window.held += 1);
    window.stopHolding = () => (Worker.prototype.postMessage = post);
  });
}
