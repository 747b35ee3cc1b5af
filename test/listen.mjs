#!/usr/bin/env node
// Page tests run on a simulated clock, so they can't hear anything. This plays the built site in
// Chromium in real time, and measures what reaches the loudspeaker.
import assert from "node:assert/strict";
import { setTimeout as sleep } from "node:timers/promises";
import { network, withChromium } from "./lib/chromium.mjs";
import { sampleRate, strengthOf } from "./lib/pitch.mjs";

// This runs in the page before its own script, and taps whatever is connected to the loudspeaker.
function installEar() {
  window.tape = [];
  const connect = AudioNode.prototype.connect;
  AudioNode.prototype.connect = function (target) {
    window.ear = connect.call(this, new AnalyserNode(this.context, { fftSize: 16384, smoothingTimeConstant: 0 }));
    window.recorder = this.context.createScriptProcessor(16384, 1, 1);
    recorder.onaudioprocess = ({ inputBuffer }) => tape.push(...inputBuffer.getChannelData(0));
    connect.call(connect.call(this, recorder), target);
    return connect.call(this, target);
  };
  window.peak = () => {
    const samples = new Float32Array(16384);
    window.ear?.getFloatTimeDomainData(samples);
    return Math.max(...samples.map(Math.abs));
  };
  window.decibelsAt = (hertz) => {
    const bins = new Float32Array(ear.frequencyBinCount);
    ear.getFloatFrequencyData(bins);
    return bins[Math.round((hertz * ear.fftSize) / ear.context.sampleRate)];
  };
  window.linesShown = () =>
    [...document.querySelectorAll(".line .notes")].filter((it) => it.checkVisibility({ opacityProperty: true })).length;

  // As with wireless headphones that have dozed off, no sound runs until the device wakes.
  window.dozeOff = () => {
    const awake = new Promise((resolve) => (window.wakeDevice = resolve));
    const resume = AudioContext.prototype.resume;
    AudioContext.prototype.resume = async function () {
      await Promise.all([this.suspend(), awake]);
      return resume.call(this);
    };
  };

  window.failOnce = (prototype, name) => {
    const real = prototype[name];
    prototype[name] = async () => {
      prototype[name] = real;
      throw new DOMException("A planted fault.", "InvalidStateError");
    };
  };
}

// Where a sound begins, after a quarter of a second or more of quiet.
function phraseStarts(samples) {
  const starts = [];
  let lastLoud = -Infinity;
  samples.forEach((sample, i) => {
    if (Math.abs(sample) < 0.01) return;
    if (i - lastLoud > sampleRate / 4) starts.push(i);
    lastLoud = i;
  });
  return starts;
}

// Whether each pitch comes in on its own tick and in tune, with nothing an octave below it.
function hasPhrase(samples, pitches, tickSeconds) {
  const size = tickSeconds * sampleRate;
  return phraseStarts(samples)
    .filter((start) => start + pitches.length * size <= samples.length)
    .map((start) => pitches.map((_, tick) => samples.slice(start + tick * size, start + (tick + 1) * size)))
    .some((ticks) =>
      pitches.every((pitch, tick) => {
        const wrong = [pitch - 12, pitch - 1, pitch + 1].map((other) => strengthOf(other, ticks[tick]));
        const early = strengthOf(pitch, ticks[tick - 1] ?? []);
        return strengthOf(pitch, ticks[tick]) > 3 * Math.max(early, ...wrong);
      }),
    );
}

async function listen(openTab) {
  const { send, run, visit, install, expectSoon } = await openTab();
  const expectLines = (count) =>
    expectSoon(
      `the dome settles on ${count} of its lines`,
      `!document.getAnimations().some((it) => it.transitionProperty === "opacity") && linesShown() === ${count}`,
    );

  await install(installEar);

  // One choir sings a new note on every half beat, and this follows its bass. The phrase comes
  // around every eight seconds, in case a busy machine makes the sound skip.
  await visit(`/?line=${"345678----------".repeat(2)}&mood=open&tempo=60`);
  await expectSoon("the phrase loads", `button("Open")?.ariaPressed === "true"`);
  await run(`slide("Choirs", 1); button("Sing").click()`);
  const deadline = Date.now() + 60_000;
  for (let heard = []; !hasPhrase(heard, [44, 46, 48, 51, 53, 56], 0.5); ) {
    assert(Date.now() < deadline, "The phrase was never heard whole, with each note in its own half beat.");
    await sleep(2000);
    heard = heard.concat(await run("tape.splice(0)"));
  }

  // A page test can't tell that a line is transparent.
  await run(`button("Pause").click(); slide("Choirs", 8)`);
  await expectLines(1);

  await visit(`/?line=${"3".repeat(32)}&tempo=110`);
  await expectSoon("the page loads", `Boolean(button("Sing"))`);

  await run(`button("Sing").click()`);
  await expectSoon("the choir sings an A flat", `peak() > 0.1 && decibelsAt(415.3) > decibelsAt(392) + 20`);
  await run(`button("Solemn").click()`);
  await expectSoon("it moves to a G", `peak() > 0.1 && decibelsAt(392) > decibelsAt(415.3) + 20`);
  await expectSoon("all forty join", `document.body.textContent.includes("40 voices are singing")`);
  assert((await run("peak()")) < 0.9, "Forty voices overload.");
  await expectLines(8);

  const pauseForLong = async () => {
    await run(`button("Pause").click()`);
    await expectSoon("a pause is silent", `peak() < 0.001 && ear.context.state === "suspended"`);
  };
  await pauseForLong();
  await run(`button("Sing").click()`);
  await expectSoon("the choir comes back", `peak() > 0.1`);

  const openAfresh = async () => {
    await run("window.isOld = true");
    await visit(`/?line=${"3".repeat(32)}&tempo=110`);
    await expectSoon("the page loads afresh", `!window.isOld && Boolean(button("Sing"))`);
  };
  const expectRecovery = async (fault) => {
    await run(`button("Sing").click()`);
    await expectSoon(`it reports ${fault}`, `document.body.textContent.includes("can't be heard")`);
    network.isOffline = false;
    await run(`button("Pause").click()`);
    await expectSoon("it pauses", `Boolean(button("Sing"))`);
    await run(`button("Sing").click()`);
    await expectSoon(`it gets over ${fault}`, `peak() > 0.1 && !document.body.textContent.includes("can't be heard")`);
  };

  await openAfresh();
  network.isOffline = true;
  await expectRecovery("a lost connection");
  await pauseForLong();
  await run(`failOnce(AudioContext.prototype, "resume")`);
  await expectRecovery("a device that's busy");
  await openAfresh();
  await run(`failOnce(Worklet.prototype, "addModule")`);
  await expectRecovery("an audio thread that won't start");

  const expectPatience = async (when) => {
    await run(`dozeOff(); button("Sing").click()`);
    await expectSoon("it gets ready to sing", `Boolean(button("Pause"))`);
    const beam = `document.querySelector(".beam").style.rotate`;
    const start = await run(beam);
    await sleep(1200);
    assert.equal(await run(beam), start, `Notes go by unheard ${when}, while the device wakes.`);
    assert(await run(`!document.querySelector("[data-syllable]")`), `Mouths open ${when}, while the device wakes.`);
    await run("wakeDevice()");
    await expectSoon(`the choir is heard ${when}`, `peak() > 0.1`);
  };

  await pauseForLong();
  await expectPatience("after a long pause");
  await openAfresh();
  await expectPatience("at the start");
  await openAfresh();
  await run(`dozeOff(); button("Sing").click()`);
  await expectSoon("it goes on without a device that never wakes", `Boolean(document.querySelector(".choir-1.joined"))`);

  // A page that's served without https has no audio thread.
  await install(() => delete BaseAudioContext.prototype.audioWorklet);
  await send("Page.reload");
  await expectSoon("the page loads again", `Boolean(button("Sing"))`);
  await run(`button("Sing").click()`);
  await expectSoon("it explains the silence", `document.body.textContent.includes("can't be heard")`);
  await expectSoon("the round goes on", `document.body.textContent.includes("40 voices are singing")`);
}

await withChromium(listen);
