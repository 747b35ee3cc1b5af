#!/usr/bin/env node
// Picks a choir in Chromium, and listens. The tape has the echo in it, so the exact balance between
// the choirs is left to player.tests.
import assert from "node:assert/strict";
import { setTimeout as sleep } from "node:timers/promises";
import { withChromium } from "./lib/chromium.mjs";
import { sampleRate } from "./lib/pitch.mjs";
import { assumeInTime, whenQuiet } from "./lib/retry.mjs";
import { expectSameSound, perform } from "./lib/tape.mjs";

// The choirs enter a second apart, and each sings for one second in every sixteen.
const byTurns = { line: "55".padEnd(32, "-"), mood: "bright", choirs: 8, tempo: 60 };

const during = (heard, from, to) => heard.subarray(from * sampleRate, to * sampleRate);
const power = (samples) => samples.reduce((sum, sample) => sum + sample * sample, 0);

// How many times its usual power each choir has, late in its beat, when the last has died down.
const rises = (heard, plain, choirs) =>
  Array.from({ length: choirs }, (_, beat) => {
    const [now, usual] = [heard, plain].map((it) => power(during(it, beat + 0.5, beat + 0.95)));
    return now / usual;
  });

// A pause moves the second lap, so this finds it by where the silence ends.
function secondLap(heard) {
  const later = heard.subarray(15 * sampleRate);
  return later.subarray(later.findIndex((sample) => Math.abs(sample) > 0.001));
}

// Presses these buttons in the silence of beat 10.
const pressing = (labels) => async (tab) => {
  await tab.run("reach(9.2)");
  for (const label of labels) await tab.run(`button("${label}").click(), breathe()`);
  await tab.run(`document.querySelector(".square").dispatchEvent(new PointerEvent("pointerenter")), breathe()`);
  assert(await tab.run(`Boolean(document.querySelector(".square.pointed"))`));
  assumeInTime((await tab.run("now()")) < 11);
};

async function pickInSilence(tab) {
  await tab.press("IV");
  await sleep(500);
  assert.equal(await tab.run("now()"), -1, "Picking a choir starts the sound.");
}

async function singOut(openTab) {
  const [plain, pickedFirst, ...pickedLater] = await Promise.all([
    perform(openTab, byTurns, 22),
    perform(openTab, byTurns, 4, undefined, pickInSilence),
    perform(openTab, byTurns, 22, pressing(["IV", "I"])),
    perform(openTab, byTurns, 22, pressing(["III", "Pause", "Sing"])),
  ]);
  expectSameSound("Before the picked choir joins", during(pickedFirst, 0, 2.99), plain);
  assert(rises(pickedFirst, plain, 4)[3] > 1.5, "Choir IV doesn't enter louder.");

  // No echo reaches the lap's first beat. With eight choirs, the shares are 32/11 and 8/11.
  const [first, third] = pickedLater.map((heard) => rises(secondLap(heard), secondLap(plain), 3));
  assert(Math.abs(first[0] - 32 / 11) < 0.05 && first[2] < 1, `With choir I picked, the rises are ${first}.`);
  assert(Math.abs(third[0] - 8 / 11) < 0.02 && third[2] > 2, `With choir III picked, the rises are ${third}.`);
}

await withChromium((openTab) => whenQuiet(singOut, openTab));
