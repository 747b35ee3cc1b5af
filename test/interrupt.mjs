#!/usr/bin/env node
// Interrupts the round in Chromium, and listens to how it goes on. A note here is half a second.
import assert from "node:assert/strict";
import { withChromium } from "./lib/chromium.mjs";
import { sampleRate, strengthOf } from "./lib/pitch.mjs";
import { drag } from "./lib/pointer.mjs";
import { assumeInTime, whenQuiet } from "./lib/retry.mjs";
import { stalling } from "./lib/strain.mjs";
import { expectSameSound, perform, save } from "./lib/tape.mjs";
import { stair, stairPitches } from "./lib/tunes.mjs";

const tune = { ...stair, tempo: 60 };

const strengthAt = (heard, start, pitch) =>
  strengthOf(pitch, heard.subarray(start * sampleRate, (start + 0.5) * sampleRate));

// These are the bass's pitches, and the tenors are an octave above.
function expectNotes(what, heard, start, pitches) {
  pitches.forEach((pitch, note) => {
    const time = start + 0.5 * note;
    const strengths = stairPitches.filter((it) => it !== pitch + 12).map((it) => strengthAt(heard, time, it));
    const least = Math.max(...strengths, strengthAt(heard, 0, 44) / 4);
    assert(strengthAt(heard, time, pitch) >= least, `${what}, pitch ${pitch} isn't heard at ${time.toFixed(2)} s.`);
  });
}

// Runs the script at this time in the sound, and returns when that was, once the page has answered.
async function runAt(tab, time, script) {
  const [ran, answered] = await tab.run(`(async () => {
    await reach(${time});
    ${script};
    const ran = now();
    await breathe();
    return [ran, now()];
  })()`);
  assumeInTime(answered - ran < 0.1);
  return ran;
}

async function stallForLong(openTab) {
  const saved = await save(openTab, tune);
  const sleep = (tab) =>
    tab.run(`reach(0.6).then(() => recorder.context.suspend()).then(() => (stall(3), recorder.context.resume()))`);
  const [stalled, slept] = await Promise.all([stalling([[0.6, 3]]), sleep].map((act) => perform(openTab, tune, 10, act)));
  expectSameSound("With a stall of three seconds", stalled, saved);
  expectSameSound("After the sound has slept too", slept, saved);
}

async function redraw(openTab) {
  const heard = await perform(openTab, { ...tune, line: "3".repeat(32) }, 6, async (tab) => {
    const letGo = await drag(tab, [0, 4, 8, 12, 16, 20, 24, 28, 31].map((place) => [place, 7]));
    await tab.run("reach(4.2)");
    await letGo();
    assumeInTime((await tab.run("now()")) < 4.6);
  });
  expectNotes("After a redraw", heard, 4, [44, 44, 53, 53]);
}

const fallSilentAt = (label) =>
  async function fallSilent(openTab) {
    let resumed;
    const heard = await perform(openTab, tune, 5.2, async (tab) => {
      assumeInTime((await runAt(tab, 0.8, `button("${label}").click()`)) < 0.9);
      await runAt(tab, 1.5, `button("Undo").click()`);
      resumed = await runAt(tab, 2, `button("Sing").click()`);
      assumeInTime(resumed < 2.2);
    });
    assert(strengthAt(heard, 1, 48) < strengthAt(heard, 0, 44) / 10, `The third note is heard after ${label}.`);
    expectNotes(`After ${label}`, heard, resumed, stairPitches);
  };

// The picture is still in the first beat when these are pressed, and the sound is in the second.
const goOnAfter = (labels, pitches) =>
  async function pressAfterAStall(openTab) {
    let resumed;
    const heard = await perform(openTab, tune, 3, async (tab) => {
      const presses = labels.map((label) => `button("${label}").click()`).join("; await breathe(); ");
      resumed = await runAt(tab, 0.6, `stall(1); ${presses}`);
      assumeInTime(1.5 < resumed && resumed < 1.9);
    });
    expectNotes(`After a stall and ${labels}`, heard, resumed, pitches);
  };

await withChromium(async (openTab) => {
  for (const test of [
    stallForLong,
    redraw,
    fallSilentAt("Pause"),
    fallSilentAt("Clear"),
    goOnAfter(["Pause", "Sing"], [48, 51]),
    goOnAfter(["Start again from one choir"], [44, 46]),
  ]) {
    await whenQuiet(test, openTab);
  }
});
