#!/usr/bin/env node
// Crashes Chromium's GPU process, which resets its graphics. Run it from the project's top.
import assert from "node:assert/strict";
import { execFileSync } from "node:child_process";
import {
  clickSquare, expectPictures, lay, pictures, playTheFourth, position, press, spell, text,
} from "../test/player.mjs";

if (!process.env.SITE) {
  process.env.SITE = "tmp/site";
  execFileSync("stet", ["build", "-o", process.env.SITE], { stdio: "inherit" });
}

async function resetAndCompare(tab, when) {
  const before = await pictures(tab);
  await tab.ask(() => restored.clear());
  await tab.crashGpu();
  await tab.until(() => restored.size === pens.length);
  await expectPictures(tab, before, when);
}

for (const [width, height] of [[1440, 900], [390, 844]]) {
  await playTheFourth({ width, height, pixelRatio: 2, hasGpu: true }, async (tab) => {
    await lay(tab, 1, 5, "sterns");
    await lay(tab, 6, 4, "impure");
    for (const reset of ["first", "second"]) {
      await clickSquare(tab, 2, 9);
      await resetAndCompare(tab, `before the ${reset} reset, at ${width} by ${height}`);
      await clickSquare(tab, 6, 5);
      assert.equal(await position(tab), "column 6, row 5");
      assert.equal(await text(tab, ".tools button:nth-child(2)"), "Dig out the S");
    }

    await spell(tab, 2, 9, "bed");
    await press(tab, "Beaches");
    await resetAndCompare(tab, `with "Beaches" open, at ${width} by ${height}`);
    await press(tab, "Close");
    assert.equal(await text(tab, ".remark"), "It has to touch a word that's already there.");
    assert.equal(await text(tab, "#countdown"), "Tide 1 after this word");
  });
}

console.log("The picture came back after every reset.");
