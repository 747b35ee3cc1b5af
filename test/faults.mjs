#!/usr/bin/env node
// Makes the sound fail or wake late in Chromium, and sees how the page copes. Each check has a new
// page.
import assert from "node:assert/strict";
import { setTimeout as sleep } from "node:timers/promises";
import { network, withChromium } from "./lib/chromium.mjs";
import { pauseForLong, singAloud, withMeter } from "./lib/meter.mjs";
import { drone } from "./lib/tunes.mjs";

const warning = "can't be heard";

// This runs in the page.
function failOnce(prototype, name) {
  const real = prototype[name];
  prototype[name] = async () => {
    prototype[name] = real;
    throw new DOMException("A planted fault.", "InvalidStateError");
  };
}

// The page reports the fault at one Sing, and gets over it at the next.
async function expectRecovery(tab, mendTheFault = () => {}) {
  await tab.press("Sing");
  await tab.expectWords(warning);
  mendTheFault();
  await tab.press("Pause");
  await tab.expectSoon("it pauses", `Boolean(button("Sing"))`);
  await singAloud(tab);
  await tab.expectSoon("the warning goes", `!document.body.textContent.includes("${warning}")`);
}

async function getOverALostConnection(tab) {
  network.isOffline = true;
  await expectRecovery(tab, () => (network.isOffline = false));
  await pauseForLong(tab);
}

// The second fault comes to a sound that has already been started afresh.
async function getOverABusyDevice(tab) {
  await singAloud(tab);
  for (let faults = 0; faults < 2; faults += 1) {
    await pauseForLong(tab);
    await tab.run(`(${failOnce})(AudioContext.prototype, "resume")`);
    await expectRecovery(tab);
  }
}

async function getOverAnAudioThreadThatWontStart(tab) {
  await tab.run(`(${failOnce})(Worklet.prototype, "addModule")`);
  await expectRecovery(tab);
  await pauseForLong(tab);
  await singAloud(tab);
}

// This runs in the page. As with wireless headphones, no sound runs until the device wakes.
function dozeOff() {
  const awake = new Promise((resolve) => (window.wakeDevice = resolve));
  const { resume } = AudioContext.prototype;
  AudioContext.prototype.resume = async function () {
    await Promise.all([this.suspend(), awake]);
    return resume.call(this);
  };
}

async function waitForADozingDevice(tab) {
  await tab.run(`(${dozeOff})()`);
  await tab.press("Sing");
  await tab.expectSoon("it gets ready to sing", `Boolean(button("Pause"))`);
  const beam = `document.querySelector(".beam").style.rotate`;
  const start = await tab.run(beam);
  await sleep(1200);
  assert.equal(await tab.run(beam), start, "Notes go by unheard while the device wakes.");
  assert(await tab.run(`!document.querySelector("[data-syllable]")`), "Mouths open while the device wakes.");
  await tab.run("wakeDevice()");
  await tab.expectSoon("the choir is heard once the device wakes", "peak() > 0.1");
}

async function waitForADeviceThatDozedInAPause(tab) {
  await singAloud(tab);
  await pauseForLong(tab);
  await waitForADozingDevice(tab);
}

async function goOnWithoutADeviceThatNeverWakes(tab) {
  await tab.run(`(${dozeOff})()`);
  await tab.press("Sing");
  await tab.expectSoon("the round goes on", `Boolean(document.querySelector(".choir-1.joined"))`);
}

// A page that's served without https has no audio thread.
async function goOnInSilenceOverPlainHttp(tab) {
  await tab.install(() => delete BaseAudioContext.prototype.audioWorklet);
  await tab.send("Page.reload");
  await tab.expectSoon("the page loads again", `!("audioWorklet" in BaseAudioContext.prototype) && Boolean(button("Sing"))`);
  await tab.press("Sing");
  await tab.expectWords(warning);
  await tab.expectWords("40 voices are singing");
}

await withChromium(async (openTab) => {
  // Every tab shares the connection, so this one goes alone. The rest spend most of their time waiting.
  await withMeter(openTab, drone, getOverALostConnection);

  const inTurn = async (...tests) => {
    for (const test of tests) await withMeter(openTab, drone, test);
  };
  await Promise.all([
    inTurn(getOverABusyDevice, getOverAnAudioThreadThatWontStart),
    inTurn(waitForADozingDevice, waitForADeviceThatDozedInAPause, goOnWithoutADeviceThatNeverWakes, goOnInSilenceOverPlainHttp),
  ]);
});
