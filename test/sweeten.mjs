#!/usr/bin/env node
// Presses Sweeten in Chromium, where it runs on a real worker, in real time.
import assert from "node:assert/strict";
import { cpus } from "node:os";
import { network, withChromium } from "./lib/chromium.mjs";
import { sampleRate } from "./lib/pitch.mjs";
import { drag } from "./lib/pointer.mjs";
import { assumeInTime, whenQuiet } from "./lib/retry.mjs";
import { expectSameSound, perform } from "./lib/tape.mjs";
import { withTune } from "./lib/tunes.mjs";

const jagged = { line: "76830141227756564615681765326415", mood: "bright", choirs: 8, tempo: 60 };
const sweeter = "76831150337757464615681755227426";

// A search for the line that takes the most work found this one, which needs 1,536 arrangements.
const hardest = { ...jagged, line: "52717361725271762162736261337351", mood: "ancient" };

const outcome = `document.querySelector("#outcome").textContent`;

// Returns how many milliseconds the answer took.
const sweeten = (tab) =>
  tab.run(`(async () => {
    const pressed = performance.now();
    button("Sweeten").click();
    do await breathe();
    while (${outcome}.includes("Sweetening") && performance.now() < pressed + 60_000);
    return performance.now() - pressed;
  })()`);

const idleMilliseconds = () => cpus().reduce((sum, core) => sum + core.times.idle, 0);

// The limit is for a processor at full speed. So the best of a few tries counts, and a slow one
// counts only if the machine had a core to spare.
const timeTheAnswer = (tune, line, fall) =>
  async function answerInTime(openTab) {
    const times = [];
    while (!(times.at(-1) < 3000)) {
      assert(times.length < 3, `Sweetening ${tune.line} took ${times.map(Math.round).join(", ")} ms.`);
      await withTune(openTab, tune, async (tab) => {
        const idleBefore = idleMilliseconds();
        const time = await sweeten(tab);
        const spareCores = (idleMilliseconds() - idleBefore) / time;
        assert((await tab.run(outcome)).includes(fall));
        await tab.expectSoon(`the line is ${line}`, `location.search.includes("${line}")`);
        assumeInTime(time < 3000 || spareCores >= 1);
        times.push(time);
      });
    }
  };

// Up to some whole beat, the sound is that of the old line. From there, it's what Redo would give.
async function keepTime(openTab) {
  const seconds = 6;
  const heard = await perform(openTab, jagged, seconds, async (tab) => {
    await tab.run("reach(0.5)");
    await sweeten(tab);
    assumeInTime((await tab.run("now()")) < 3.5);
  });
  const calm = await perform(openTab, jagged, seconds);
  const parting = heard.findIndex((sample, i) => Math.abs(sample - calm[i]) > 0.002) / sampleRate;
  assert(parting > 0, "The sweeter line isn't sung.");

  const beat = Math.floor(parting);
  const prepare = (tab) => sweeten(tab).then(() => tab.press("Undo"));
  const redo = async (tab) => {
    await tab.run(`reach(${beat - 0.8}).then(() => button("Redo").click())`);
    assumeInTime((await tab.run("breathe().then(now)")) < beat - 0.4);
  };
  expectSameSound("With Sweeten", heard, await perform(openTab, jagged, seconds, redo, prepare));
}

async function keepWhileSinging(openTab) {
  const tapWithKeep = async (tab) => {
    await tab.run(`reach(0.3).then(() => button("Keep").click())`);
    for (const place of [2, 3, 4]) await drag(tab, [[place, 8]]).then((letGo) => letGo());
    assert.equal(await tab.run(`document.querySelectorAll(".kept").length`), 3);
  };
  expectSameSound("With Keep", await perform(openTab, jagged, 3, tapWithKeep), await perform(openTab, jagged, 3));
}

async function dropTheAnswer(openTab) {
  for (const moods of [["Solemn"], ["Solemn", "Bright"]]) {
    await withTune(openTab, jagged, async (tab) => {
      const shown = await tab.run(`(async () => {
        button("Sweeten").click();
        await breathe();
        const shown = ${outcome};
        for (const mood of ${JSON.stringify(moods)}) {
          button(mood).click();
          await breathe();
        }
        await new Promise((resolve) => setTimeout(resolve, 3000));
        return [shown, ${outcome}];
      })()`);
      assert.deepEqual(shown, ["Sweetening…", ""], `After ${moods}, the page said ${JSON.stringify(shown)}.`);
      await tab.expectSoon("the line stays", `location.search.includes("${jagged.line}")`);
    });
  }
}

async function loseTheConnection(openTab) {
  await withTune(openTab, jagged, async (tab) => {
    network.isOffline = true;
    await sweeten(tab);
    await tab.expectWords("Sweeten couldn't be loaded");
    network.isOffline = false;
    await sweeten(tab);
    await tab.expectSoon("it gets over the fault", `location.search.includes("${sweeter}")`);
  });
}

await withChromium(async (openTab) => {
  await whenQuiet(keepTime, openTab);
  await keepWhileSinging(openTab);
  await dropTheAnswer(openTab);
  await loseTheConnection(openTab);
  await whenQuiet(timeTheAnswer(jagged, sweeter, "from 219 to 20."), openTab);
  await whenQuiet(timeTheAnswer(hardest, "42626461815370752062646151337340", "from 237 to 5."), openTab);
});
