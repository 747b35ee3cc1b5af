#!/usr/bin/env node
// Draws over the opening tune each second on a slowed processor, and times the half beats by the
// sound's clock. They can't be told apart by ear in a held note, so this asks the beam, which shows
// where the player says it is. Run it with SITE set to the built site.
import assert from "node:assert/strict";
import { withChromium } from "../test/lib/chromium.mjs";
import { drag } from "../test/lib/pointer.mjs";
import { slowDown } from "../test/lib/strain.mjs";
import { perform } from "../test/lib/tape.mjs";
import { openingTune } from "../test/lib/tunes.mjs";

// This runs in the page. It notes how long after each half beat is due the beam gets there.
function timeTheBeam() {
  window.lags = [];
  const beam = document.querySelector(".beam");
  let tick = 0;
  new MutationObserver(() => {
    tick += (parseFloat(beam.style.rotate) / 11.25 - (tick % 32) + 32) % 32;
    lags[tick] ??= now() - 0.4 * tick;
  }).observe(beam, { attributes: true });
}

async function draw(tab) {
  await tab.run(`reach(0).then(${timeTheBeam})`);
  await slowDown(tab);
  for (let second = 0; second < 60; second += 1) {
    await tab.run(`reach(${second})`);
    const letGo = await drag(tab, [0, 1, 2].map((along) => [7 * second + along, second % 9]));
    await letGo();
  }
  assert(await tab.run(`!location.search.includes("${openingTune.line}")`), "Nothing was drawn.");

  // A redraw holds up the beam, so the least lag in a stretch is the one that times the sound.
  const lags = await tab.run("reach(60).then(() => lags)");
  for (let tick = 0; tick < 150; tick += 10) {
    const least = Math.min(...lags.slice(tick, tick + 10).filter((lag) => lag !== null));
    console.log(`Half beats ${tick + 1} to ${tick + 10}: the beam is ${Math.round(1000 * least)} ms behind at best.`);
    assert(-0.02 < least && least < 0.1);
  }
}

await withChromium((openTab) => perform(openTab, openingTune, 60, draw));
