#!/usr/bin/env node
// Stalls the built site in Chromium, and listens for any difference that it makes to the sound.
import assert from "node:assert/strict";
import { withChromium } from "./lib/chromium.mjs";
import { sampleRate, strengthOf } from "./lib/pitch.mjs";
import { expectSameSound, perform, save, stair, stairPitches, stalling } from "./lib/tape.mjs";

async function stallInTheStair(openTab) {
  const tune = { ...stair, tempo: 110 };
  const saved = await save(openTab, tune);
  const heard = await perform(openTab, tune, 2, stalling([[0.53, 0.3]]));
  expectSameSound("With a stall at 0.53 s", heard, saved);

  const noteAt = (start) => heard.subarray(Math.max(start, 0) * sampleRate, (start + 0.273) * sampleRate);
  [0, 0.273, 0.545, 0.818, 1.091, 1.364].forEach((start, note) => {
    const [before, during] = [start - 0.273, start].map((time) => strengthOf(stairPitches[note], noteAt(time)));
    assert(during > 3 * before, `The note at ${start} s hasn't its own pitch.`);
  });
}

await withChromium(stallInTheStair);
