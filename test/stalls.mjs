#!/usr/bin/env node
// Stalls the built site in Chromium, and listens for any difference that it makes to the sound.
import assert from "node:assert/strict";
import { withChromium } from "./lib/chromium.mjs";
import { sampleRate, strengthOf } from "./lib/pitch.mjs";
import { drag } from "./lib/pointer.mjs";
import { slowDown, stalling } from "./lib/strain.mjs";
import { expectSameSound, perform, save } from "./lib/tape.mjs";
import { openingTune, stair, stairPitches } from "./lib/tunes.mjs";

async function stallInTheStair(openTab) {
  const tune = { ...stair, tempo: 110 };
  const saved = await save(openTab, tune);
  const heard = await perform(openTab, tune, 2, stalling([[0.53, 0.3]]));
  expectSameSound("With a stall at 0.53 s", heard, saved);

  const noteAt = (start) => heard.subarray(Math.max(start, 0) * sampleRate, (start + 0.273) * sampleRate);
  [0, 0.273, 0.545, 0.818, 1.091, 1.364].forEach((start, note) => {
    const [before, during] = [start - 0.273, start].map((time) => strengthOf(stairPitches[note], noteAt(time)));
    assert(during > 3 * before, `The note at ${start} s hasn't its own pitch.`);
  });

  for (const first of [0, 0.1, 0.2, 0.3, 0.4]) {
    const stalls = [first, first + 0.5, first + 1].map((start) => [start, 0.3]);
    expectSameSound(`With stalls from ${first} s`, await perform(openTab, tune, 2, stalling(stalls)), saved);
  }
}

async function expectNoDifference(what, openTab, tune, seconds, act) {
  const [heard, calm] = await Promise.all([perform(openTab, tune, seconds, act), perform(openTab, tune, seconds)]);
  expectSameSound(what, heard, calm);
}

async function stallAcrossEachEntrance(openTab) {
  const stalls = [3.2, 5.6, 8.0, 10.4, 15.2, 24.0, 29.6].map((entrance) => [entrance - 0.15, 0.3]);
  await expectNoDifference("With a stall across each entrance", openTab, openingTune, 30.4, stalling(stalls));
}

// Set SEED to draw other tunes and stalls.
async function stallAtRandom(openTab) {
  let seed = Number(process.env.SEED ?? 40);
  const below = (count) => (seed = (seed * 48271) % 2147483647) % count;
  for (const tempo of [40, 41 + below(69), 110]) {
    const line = Array.from({ length: 32 }, (_, place) => "012345678-"[below(place === 0 ? 9 : 10)]).join("");
    const tune = { line, mood: ["bright", "ancient", "solemn", "open"][below(4)], choirs: 1 + below(8), tempo };
    const stalls = Array.from({ length: 8 }, (_, i) => [(500 * i + below(200)) / 1000, (100 + below(201)) / 1000]);
    await expectNoDifference(`With ${JSON.stringify({ tune, stalls })}`, openTab, tune, 4, stalling(stalls));
  }
}

// The strokes are in the second half of the lap, and the tape ends before that.
async function drawOnASlowProcessor(openTab) {
  const tune = { ...stair, line: "3456".repeat(8), tempo: 75 };
  const heard = await perform(openTab, tune, 6, async (tab) => {
    await slowDown(tab);
    for (let stroke = 0; stroke < 6; stroke += 1) {
      await tab.run(`reach(${stroke * 0.9})`);
      const letGo = await drag(tab, [[20, stroke], [23, stroke]]);
      await letGo();
    }
    await tab.expectSoon("the strokes are drawn", `location.search.includes("345655553456")`);
  });
  expectSameSound("With drawing on a slow processor", heard, await save(openTab, tune));
}

await withChromium(async (openTab) => {
  const inTurn = async (...tests) => {
    for (const test of tests) await test(openTab);
  };
  await Promise.all([inTurn(stallAcrossEachEntrance, drawOnASlowProcessor), inTurn(stallInTheStair, stallAtRandom)]);
});
