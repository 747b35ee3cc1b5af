#!/usr/bin/env node
// Page tests run on a simulated clock, so they can't hear anything. This plays the built site in
// Chromium in real time, and measures what reaches the loudspeaker. Each check has a new page.
import assert from "node:assert/strict";
import { withChromium } from "./lib/chromium.mjs";
import { pauseForLong, singAloud, withMeter } from "./lib/meter.mjs";
import { sampleRate, strengthOf } from "./lib/pitch.mjs";
import { perform } from "./lib/tape.mjs";
import { drone, stair, stairPitches, withTune } from "./lib/tunes.mjs";

// Each pitch comes in on its own half beat and in tune, with nothing an octave below it.
async function hearEachNote(openTab) {
  const heard = await perform(openTab, { ...stair, tempo: 60 }, 3);
  const ticks = stairPitches.map((_, tick) => heard.subarray(0.5 * tick * sampleRate, 0.5 * (tick + 1) * sampleRate));
  stairPitches.forEach((pitch, tick) => {
    const wrong = [pitch - 12, pitch - 1, pitch + 1].map((other) => strengthOf(other, ticks[tick]));
    const early = strengthOf(pitch, ticks[tick - 1] ?? []);
    const isClear = strengthOf(pitch, ticks[tick]) > 3 * Math.max(early, ...wrong);
    assert(isClear, `Pitch ${pitch} isn't heard in its own half beat.`);
  });
}

async function hearANewMood(openTab) {
  await withMeter(openTab, drone, async (tab) => {
    await tab.press("Sing");
    await tab.expectSoon("the choir sings an A flat", "peak() > 0.1 && decibelsAt(415.3) > decibelsAt(392) + 20");
    await tab.press("Solemn");
    await tab.expectSoon("it moves to a G", "peak() > 0.1 && decibelsAt(392) > decibelsAt(415.3) + 20");
  });
}

async function hearFortyWithoutOverload(openTab) {
  await withMeter(openTab, { ...drone, mood: "solemn" }, async (tab) => {
    await singAloud(tab);
    await tab.expectWords("40 voices are singing");
    assert((await tab.run("peak()")) < 0.9, "Forty voices overload.");
  });
}

async function hearTheChoirAfterALongPause(openTab) {
  await withMeter(openTab, drone, async (tab) => {
    await singAloud(tab);
    await tab.expectWords("40 voices are singing");
    await pauseForLong(tab);
    await singAloud(tab);
  });
}

// This runs in the page. It has no answer while a line is fading.
function countLinesShown() {
  if (document.getAnimations().some((it) => it.transitionProperty === "opacity")) return undefined;
  return [...document.querySelectorAll(".line .notes")].filter((it) => it.checkVisibility({ opacityProperty: true })).length;
}

const expectLines = (tab, count) =>
  tab.expectSoon(`the dome settles on ${count} of its lines`, `(${countLinesShown})() === ${count}`);

// A page test can't tell that a line is transparent.
async function seeOnlyTheLinesThatHaveJoined(openTab) {
  await withTune(openTab, { ...drone, choirs: 1 }, async (tab) => {
    await tab.press("Sing");
    await tab.expectWords("5 voices are singing");
    await tab.run(`button("Pause").click(); slide("Choirs", 8); breathe()`);
    await expectLines(tab, 1);
    await tab.press("Sing");
    await tab.expectWords("40 voices are singing");
    await expectLines(tab, 8);
  });
}

await withChromium(async (openTab) => {
  for (const test of [
    hearEachNote,
    hearANewMood,
    hearFortyWithoutOverload,
    hearTheChoirAfterALongPause,
    seeOnlyTheLinesThatHaveJoined,
  ]) {
    await test(openTab);
  }
});
