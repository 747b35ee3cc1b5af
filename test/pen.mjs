#!/usr/bin/env node
// Draws with a pen in Chromium, since a page test has only a mouse and fingers.
import assert from "node:assert/strict";
import { withChromium } from "./lib/chromium.mjs";
import { withMeter } from "./lib/meter.mjs";
import { drag } from "./lib/pointer.mjs";
import { openingTune } from "./lib/tunes.mjs";

// Along the highest ring from half beat 3 to 9.
const highStroke = [[2, 8], [5, 8], [8, 8]];

const goldLine = `document.querySelector(".line.choir-0 .notes").getAttribute("d")`;

async function abandonAStroke(tab) {
  const evensong = await tab.run(goldLine);
  const lift = await drag(tab, highStroke, "pen");
  await tab.expectSoon("the stroke shows", `${goldLine} !== "${evensong}"`);
  for (const type of ["keyDown", "keyUp"]) await tab.send("Input.dispatchKeyEvent", { type, key: "Escape" });
  await lift();
  await tab.expectWords("Press Sing, or draw over the gold line");
  assert.equal(await tab.run(goldLine), evensong);
  assert.equal(await tab.run("peak()"), 0, "An abandoned stroke is sung.");
  assert(await tab.run(`button("Undo").disabled`), "An abandoned stroke can be undone.");
}

async function finishAStroke(tab) {
  const lift = await drag(tab, highStroke, "pen");
  await lift();
  await tab.expectSoon("the stroke is kept", `location.search.includes("line=33888888866666--44445577553333--")`);
  await tab.expectWords("voices are singing");
  await tab.expectSoon("it's heard", "peak() > 0.1");
}

await withChromium((openTab) =>
  withMeter(openTab, openingTune, async (tab) => {
    await abandonAStroke(tab);
    await finishAStroke(tab);
  }),
);
