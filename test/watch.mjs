#!/usr/bin/env node
// Watches the built site in Chromium, and compares its picture with the sound's own clock.
import assert from "node:assert/strict";
import { withChromium } from "./lib/chromium.mjs";
import { assumeInTime, whenQuiet } from "./lib/retry.mjs";
import { stalling } from "./lib/strain.mjs";
import { perform } from "./lib/tape.mjs";
import { openingTune, stair } from "./lib/tunes.mjs";

// This runs in the page.
function startWatching() {
  window.sights = [];
  setInterval(() => {
    const { rotate, transform } = getComputedStyle(document.querySelector(".beam"));
    const { a, b } = new DOMMatrix(transform);
    sights.push({
      clock: performance.now() / 1000,
      time: now(),
      ticks: (parseFloat(rotate) + (Math.atan2(b, a) * 180) / Math.PI) / 11.25,
      mouths: document.querySelectorAll(".choir-0 [data-syllable]").length,
      caption: document.querySelector(".caption p").textContent,
    });
  }, 10);
}

// A sight counts only if neither the page nor the sound has just been held up, by us or by a busy
// machine.
function isCalm(sight, index, sights) {
  const recent = (seconds) => sights.slice(0, index + 1).filter((it) => it.clock > sight.clock - seconds);
  const lags = recent(0.8).filter((it) => it.time >= 0).map((it) => it.clock - it.time);
  const hasPageRun = recent(0.2).every((it) => it.clock - sights[sights.indexOf(it) - 1]?.clock < 0.05);
  return sight.time >= 0 && hasPageRun && Math.max(...lags) - Math.min(...lags) < 0.05;
}

async function watch(openTab, tune, seconds, act = async () => {}) {
  let sights;
  await perform(openTab, tune, seconds, async (tab) => {
    await tab.run(`(${startWatching})()`);
    await act(tab);
    sights = (await tab.run(`reach(${seconds}).then(() => sights)`)).filter(isCalm);
  });
  assumeInTime(sights.length > 10 * seconds);
  return sights.filter((sight) => sight.time < seconds);
}

// `timeOf` says when the sound gets to a place, in ticks.
function expectBeam(sights, timeOf) {
  for (const { time, ticks } of sights) {
    const lead = timeOf(ticks) - time;
    assert(Math.abs(lead) <= 0.1, `At ${time.toFixed(2)} s, the beam is ${lead.toFixed(2)} s ahead of the sound.`);
  }
}

function expectShown(sights, part, expectedAt) {
  for (const { time, [part]: shown } of sights) {
    const allowed = [time - 0.1, time + 0.1].map(expectedAt);
    assert(allowed.includes(shown), `At ${time.toFixed(2)} s, the ${part} can't be ${shown}.`);
  }
}

async function watchTheStair(openTab) {
  const sights = await watch(openTab, { ...stair, tempo: 60 }, 8.3);
  expectBeam(sights, (ticks) => 0.5 * ticks);
  expectShown(sights, "mouths", (time) => (time < 3 || time >= 8 ? 5 : 0));
}

// The stalls end within a tick, and one, two and three ticks later. The last covers an entrance.
async function watchAfterStalls(openTab) {
  const sights = await watch(openTab, openingTune, 5, stalling([[0.05, 0.2], [0.7, 0.25], [1.4, 0.65], [3, 1.15]]));
  expectBeam(sights, (ticks) => 0.4 * ticks);
  expectShown(sights, "caption", (time) => `${time < 3.2 ? 5 : 10} voices are singing`);
}

// This runs in the page. It holds up the frame in which the beam begins to move.
function delayTheFirstFrame() {
  if (document.querySelector(".beam:not(.still)")) stall(0.2);
  else requestAnimationFrame(delayTheFirstFrame);
}

async function watchASlowFirstFrame(openTab) {
  const sights = await watch(openTab, { ...stair, tempo: 40 }, 1.5, (tab) => tab.run(`(${delayTheFirstFrame})()`));
  expectBeam(sights, (ticks) => 0.75 * ticks);
}

async function watchANewTempo(openTab) {
  const sights = await watch(openTab, { ...stair, tempo: 40 }, 2, async (tab) => {
    await tab.run(`reach(0.2).then(() => slide("Tempo", 100))`);
    assumeInTime((await tab.run("now()")) < 0.5);
  });
  expectBeam(sights, (ticks) => (ticks < 1 ? 0.75 * ticks : 0.75 + 0.3 * (ticks - 1)));
}

async function watchAfterAPause(openTab) {
  let resumed;
  const sights = await watch(openTab, { ...stair, tempo: 40 }, 2, async (tab) => {
    await tab.run(`reach(0.3).then(() => button("Pause").click())`);
    assert.equal(await tab.run(`breathe().then(() => document.querySelector(".beam").getAnimations()[0].playState)`), "paused");
    resumed = await tab.run(`reach(0.8).then(() => (button("Sing").click(), now()))`);
  });
  const later = sights.filter((sight) => sight.time > resumed + 0.1);
  assumeInTime(resumed < 1 && later[0]?.time < resumed + 0.15);
  expectBeam(later, (ticks) => resumed + 0.75 * ticks);
}

await withChromium(async (openTab) => {
  for (const test of [watchTheStair, watchAfterStalls, watchASlowFirstFrame, watchANewTempo, watchAfterAPause]) {
    await whenQuiet(test, openTab);
  }
});
