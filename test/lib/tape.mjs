// Tapes a performance on the audio thread. Every time here is the sound's own, in seconds from its
// first sample, so a busy machine can make a tape take longer but can't put a gap in it.
import assert from "node:assert/strict";
import { appendFile } from "node:fs/promises";
import { sampleRate } from "./pitch.mjs";

// This runs on the audio thread.
function defineRecorder() {
  class Recorder extends AudioWorkletProcessor {
    process([[left]]) {
      if (left) this.port.postMessage({ samples: left, time: currentTime });
      return true;
    }
  }
  registerProcessor("recorder", Recorder);
}

// This runs in the page before its own script.
function installRecorder(recorderSource) {
  const { addModule } = Worklet.prototype;
  Worklet.prototype.addModule = async function (...args) {
    await addModule.call(this, URL.createObjectURL(new Blob([`(${recorderSource})()`], { type: "text/javascript" })));
    return addModule.apply(this, args);
  };

  const blocks = [];
  let context, start;
  window.samplesTaped = 0;
  const { connect } = AudioNode.prototype;
  AudioNode.prototype.connect = function (target) {
    context = this.context;
    window.recorder = connect.call(this, new AudioWorkletNode(context, "recorder", { numberOfOutputs: 0 }));
    recorder.port.onmessage = ({ data: { samples, time } }) => {
      const first = blocks.length > 0 ? 0 : samples.findIndex((sample) => sample !== 0);
      if (first < 0) return;
      start ??= time + first / context.sampleRate;
      blocks.push(samples.subarray(first));
      samplesTaped += samples.length - first;
    };
    return connect.call(this, target);
  };

  const asUrl = (blob) =>
    new Promise((resolve) => {
      const reader = Object.assign(new FileReader(), { onload: () => resolve(reader.result) });
      reader.readAsDataURL(blob);
    });
  window.tapeAsUrl = () => asUrl(new Blob(blocks));
  window.savedFileAsUrl = () =>
    new Promise((resolve) => {
      URL.createObjectURL = (file) => resolve(asUrl(file));
      button("Save audio").click();
    });

  window.now = () => (start === undefined ? -1 : context.currentTime - start);
  window.breathe = () => new Promise((resolve) => setTimeout(resolve, 5));
  window.reach = async (time) => {
    for (const deadline = Date.now() + 60_000; now() < time && Date.now() < deadline; ) await breathe();
  };
  window.stall = (seconds) => {
    for (const end = performance.now() + 1000 * seconds; performance.now() < end; );
  };
}

export const openingTune = { line: "33313344666666--44445577553333--", mood: "bright", choirs: 8, tempo: 75 };
export const stair = { line: "345678----------".repeat(2), mood: "open", choirs: 1 };
export const stairPitches = [44, 46, 48, 51, 53, 56];

export async function withTune(openTab, { line, mood, choirs, tempo }, use) {
  const tab = await openTab();
  try {
    await tab.send("Emulation.setDeviceMetricsOverride", { width: 390, height: 800, deviceScaleFactor: 1, mobile: false });
    await tab.send("Page.setBypassCSP", { enabled: true });
    await tab.send("Page.setDownloadBehavior", { behavior: "deny" });
    await tab.install(`() => (${installRecorder})(${defineRecorder})`);
    await tab.visit(`/?line=${line}&mood=${mood}&tempo=${tempo}`);
    await tab.expectSoon("the tune loads", `document.querySelector("[aria-label=Tempo]")?.value === "${tempo}"`);
    await tab.run(`slide("Choirs", ${choirs})`);
    return await use(tab);
  } finally {
    await tab.close();
  }
}

const bytesAt = async (url) => (await fetch(url)).arrayBuffer();

// Calls `prepare` with the tab, presses Sing, calls `act`, and returns the first `seconds` of the sound.
export const perform = (openTab, tune, seconds, act = async () => {}, prepare = async () => {}) =>
  withTune(openTab, tune, async (tab) => {
    await prepare(tab);
    await tab.run(`button("Sing").click()`);
    await act(tab);

    const size = Math.round(seconds * sampleRate);
    await tab.run(`reach(${seconds})`);
    await tab.expectSoon(`${seconds} s are taped`, `samplesTaped >= ${size}`);
    return new Float32Array(await bytesAt(await tab.run("tapeAsUrl()")), 0, size);
  });

// What Save audio gives, from its first note. No clock has a part in that, so it's in strict time.
export const save = (openTab, tune) =>
  withTune(openTab, tune, async (tab) => {
    const both = new Int16Array(await bytesAt(await tab.run("savedFileAsUrl()")), 44 + 4 * 0.06 * sampleRate);
    return Float32Array.from({ length: both.length / 2 }, (_, i) => both[2 * i] / 32767);
  });

// The singers waver alike in every performance, so two that keep the same time have the same wave.
export function expectSameSound(what, heard, expected) {
  const at = heard.findIndex((sample, i) => !(Math.abs(sample - expected[i]) < 0.002));
  assert(at < 0, `${what}, the sound goes astray at ${(at / sampleRate).toFixed(3)} s.`);
}

// Each stall is its start and its length.
export const stalling = (stalls) => (tab) =>
  tab.run(`(async () => {
    for (const [start, seconds] of ${JSON.stringify(stalls)}) {
      await reach(start);
      stall(seconds);
    }
  })()`);

export const slowDown = (tab) => tab.send("Emulation.setCPUThrottlingRate", { rate: 4 });

// Drags the mouse through these places and steps, and returns a function that lets go.
export async function drag(tab, path) {
  const { x, y, width } = await tab.run(`document.querySelector("#ceiling").getBoundingClientRect().toJSON()`);
  const rings = await tab.run(`[...document.querySelectorAll(".ring")].map((it) => it.r.baseVal.value)`);
  const mouse = (type, [place, step]) => {
    const [angle, radius] = [(2 * Math.PI * (place + 0.5)) / 32, (rings[step] * width) / 1000];
    const point = { x: x + width / 2 + radius * Math.sin(angle), y: y + width / 2 - radius * Math.cos(angle) };
    return tab.send("Input.dispatchMouseEvent", { type, button: "left", clickCount: 1, ...point });
  };
  await mouse("mousePressed", path[0]);
  for (const point of path.slice(1)) await mouse("mouseMoved", point);
  return () => mouse("mouseReleased", path.at(-1));
}

class TooBusy extends Error {}

// A test calls this to say whether the machine was quick enough for it to do what it meant to.
export function assumeInTime(condition) {
  if (!condition) throw new TooBusy();
}

// Tries a test again if the machine was too busy for it, but never if it failed.
export async function whenQuiet(test, openTab) {
  for (let tries = 0; tries < 3; tries += 1) {
    try {
      return await test(openTab);
    } catch (error) {
      if (!(error instanceof TooBusy)) throw error;
    }
  }
  await appendFile(process.env.SKIP_FILE ?? "/dev/stderr", `The machine is too busy for ${test.name}.\n`);
}
