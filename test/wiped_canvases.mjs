#!/usr/bin/env node
// A browser gives each canvas back by itself after a reset, blank and with a new pen. This does so
// to every canvas that the page has made, one at a time, and expects the same picture after each.
// It needs no GPU. slow/graphics_reset.mjs has real resets.
import assert from "node:assert/strict";
import {
  clickSquare, expectPictures, lay, pictures, playTheFourth, position, press, spell,
} from "./player.mjs";

async function wipeEachCanvas(tab, where) {
  const before = await pictures(tab);
  const count = await tab.ask(() => pens.length);
  for (let at = 0; at < count; at++) {
    await tab.ask((at) => pens[at].canvas.dispatchEvent(new Event("contextlost")), at);
    await tab.frames(1);
    await tab.ask((at) => {
      pens[at].reset();
      pens[at].canvas.dispatchEvent(new Event("contextrestored"));
    }, at);
    await expectPictures(tab, before, `before canvas ${at + 1} of ${count} was wiped, ${where}`);
  }
}

// The first of these has fewer pixels than the picture has units, and the second has more.
for (const [width, height, pixelRatio] of [[390, 844, 2], [1440, 900, 1]]) {
  await playTheFourth({ width, height, pixelRatio }, async (tab) => {
    await lay(tab, 1, 5, "sterns");
    await spell(tab, 6, 4, "impure");
    await wipeEachCanvas(tab, `with a word in hand, at ${width} by ${height}`);

    await tab.press("Escape");
    for (const [column, row] of [[1, 1], [15, 1], [6, 5], [1, 10], [15, 10]]) {
      await clickSquare(tab, column, row);
      assert.equal(await position(tab), `column ${column}, row ${row}`);
    }

    await press(tab, "Beaches");
    await wipeEachCanvas(tab, `with "Beaches" open, at ${width} by ${height}`);
  });
}

console.log("Every canvas was painted again.");
