// The steps and questions that the scripts share. Columns and rows count from 1.
import assert from "node:assert/strict";
import { mkdirSync, writeFileSync } from "node:fs";
import { withTab } from "./chromium.mjs";

// This runs in the page.
function prepare() {
  localStorage.logbook ??= JSON.stringify({ last_site: "Daily Sands, 2027-01-04" });

  // Time flies, so that the sky takes one frame to change.
  const request = requestAnimationFrame;
  window.requestAnimationFrame = (callback) => request((time) => callback(time * 1000));

  // The pen of every canvas, even of one that's never shown.
  window.pens = [];
  window.restored = new Set();
  const getContext = HTMLCanvasElement.prototype.getContext;
  HTMLCanvasElement.prototype.getContext = function (...options) {
    const pen = getContext.apply(this, options);
    if (!pens.includes(pen)) pens.push(pen);
    this.addEventListener("contextrestored", () => restored.add(pen));
    return pen;
  };
}

export function playTheFourth(device, steps) {
  return withTab(device, prepare, async (tab) => {
    await tab.until(() => window.pens?.length > 0);
    await steps(tab);
  });
}

export async function clickSquare(tab, column, row) {
  const box = await tab.ask(() => document.getElementById("beach").getClientRects()[0].toJSON());
  const side = box.width / 15;
  await tab.click(box.x + (column - 0.5) * side, box.y + (row + 0.8) * side);
}

export async function spell(tab, column, row, word) {
  await clickSquare(tab, column, row);
  for (const letter of word) await tab.press(letter);
}

export async function lay(tab, column, row, word) {
  await spell(tab, column, row, word);
  await tab.press("Enter");
}

export function press(tab, label) {
  return tab.ask((label) => {
    [...document.querySelectorAll("button")].find((it) => it.textContent.trim() === label).click();
  }, label);
}

export function text(tab, selector) {
  return tab.ask((selector) => document.querySelector(selector).textContent.trim(), selector);
}

export function position(tab) {
  return tab.ask(() => document.querySelector("#beach").ariaLabel.match(/column.*\d/)[0]);
}

// What each canvas on the page holds, as a PNG in base64. This waits by frames and not by the
// clock, since a GPU that's drawn in software is very slow.
export async function pictures(tab) {
  await tab.frames(2);
  return tab.ask(() =>
    [...document.querySelectorAll("canvas")].map((canvas) => canvas.toDataURL().split(",")[1]),
  );
}

export async function expectPictures(tab, expected, when) {
  const found = await pictures(tab);
  assert.equal(found.length, expected.length);
  const at = found.findIndex((picture, at) => picture !== expected[at]);
  if (at < 0) return;
  mkdirSync("tmp/screenshots", { recursive: true });
  writeFileSync("tmp/screenshots/expected.png", expected[at], "base64");
  writeFileSync("tmp/screenshots/found.png", found[at], "base64");
  assert.fail(`picture ${at + 1} isn't as it was ${when}. Both are in tmp/screenshots.`);
}
