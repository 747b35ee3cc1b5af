// Tapes a performance on the audio thread. Every time here is the sound's own, in seconds from its
// first sample, so a busy machine can make a tape take longer but can't put a gap in it.
import assert from "node:assert/strict";
import { sampleRate } from "./pitch.mjs";
import { withTune } from "./tunes.mjs";

// This runs on the audio thread.
function defineRecorder() {
  class Recorder extends AudioWorkletProcessor {
    process([[left]]) {
      if (left) this.port.postMessage({ samples: left, time: currentTime });
      return true;
    }
  }
  registerProcessor("recorder", Recorder);
}

// This runs in the page before its own script.
function installRecorder(recorderSource) {
  const { addModule } = Worklet.prototype;
  Worklet.prototype.addModule = async function (...args) {
    await addModule.call(this, URL.createObjectURL(new Blob([`(${recorderSource})()`], { type: "text/javascript" })));
    return addModule.apply(this, args);
  };

  const blocks = [];
  let context, start;
  window.samplesTaped = 0;
  const { connect } = AudioNode.prototype;
  AudioNode.prototype.connect = function (target) {
    context = this.context;
    window.recorder = connect.call(this, new AudioWorkletNode(context, "recorder", { numberOfOutputs: 0 }));
    recorder.port.onmessage = ({ data: { samples, time } }) => {
      const first = blocks.length > 0 ? 0 : samples.findIndex((sample) => sample !== 0);
      if (first < 0) return;
      start ??= time + first / context.sampleRate;
      blocks.push(samples.subarray(first));
      samplesTaped += samples.length - first;
    };
    return connect.call(this, target);
  };

  const asUrl = (blob) =>
    new Promise((resolve) => {
      const reader = Object.assign(new FileReader(), { onload: () => resolve(reader.result) });
      reader.readAsDataURL(blob);
    });
  window.tapeAsUrl = () => asUrl(new Blob(blocks));
  window.savedFileAsUrl = () =>
    new Promise((resolve) => {
      URL.createObjectURL = (file) => resolve(asUrl(file));
      button("Save audio").click();
    });

  window.now = () => (start === undefined ? -1 : context.currentTime - start);
  window.reach = async (time) => {
    for (const deadline = Date.now() + 60_000; now() < time && Date.now() < deadline; ) await breathe();
  };
}

// The page's content policy would refuse the recorder's script.
async function attachRecorder(tab) {
  await tab.send("Page.setBypassCSP", { enabled: true });
  await tab.install(`() => (${installRecorder})(${defineRecorder})`);
}

const withTape = (openTab, tune, use) => withTune(openTab, tune, use, attachRecorder);

const bytesAt = async (url) => (await fetch(url)).arrayBuffer();

// Calls `prepare` with the tab, presses Sing, calls `act`, and returns the first `seconds` of the sound.
export const perform = (openTab, tune, seconds, act = async () => {}, prepare = async () => {}) =>
  withTape(openTab, tune, async (tab) => {
    await prepare(tab);
    await tab.press("Sing");
    await act(tab);

    const size = Math.round(seconds * sampleRate);
    await tab.run(`reach(${seconds})`);
    await tab.expectSoon(`${seconds} s are taped`, `samplesTaped >= ${size}`);
    return new Float32Array(await bytesAt(await tab.run("tapeAsUrl()")), 0, size);
  });

// What Save audio gives, from its first note. No clock has a part in that, so it's in strict time.
export const save = (openTab, tune) =>
  withTape(openTab, tune, async (tab) => {
    const both = new Int16Array(await bytesAt(await tab.run("savedFileAsUrl()")), 44 + 4 * 0.06 * sampleRate);
    return Float32Array.from({ length: both.length / 2 }, (_, i) => both[2 * i] / 32767);
  });

// The singers waver alike in every performance, so two that keep the same time have the same wave.
export function expectSameSound(what, heard, expected) {
  const at = heard.findIndex((sample, i) => !(Math.abs(sample - expected[i]) < 0.002));
  assert(at < 0, `${what}, the sound goes astray at ${(at / sampleRate).toFixed(3)} s.`);
}
