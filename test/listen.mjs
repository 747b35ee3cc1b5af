#!/usr/bin/env node
// Page tests run on a simulated clock, so they can't hear anything. This plays the built site in
// Chromium in real time, and measures what reaches the loudspeaker.
import assert from "node:assert/strict";
import { spawn } from "node:child_process";
import { once } from "node:events";
import { mkdtemp, readFile, rm, writeFile } from "node:fs/promises";
import { createServer } from "node:http";
import { tmpdir } from "node:os";
import { join } from "node:path";
import { setTimeout as sleep } from "node:timers/promises";

// This runs in the page before its own script, and taps whatever is connected to the loudspeaker.
function installEar() {
  window.tape = [];
  const connect = AudioNode.prototype.connect;
  AudioNode.prototype.connect = function (target) {
    window.ear = connect.call(this, new AnalyserNode(this.context, { fftSize: 16384, smoothingTimeConstant: 0 }));
    window.recorder = this.context.createScriptProcessor(16384, 1, 1);
    recorder.onaudioprocess = ({ inputBuffer }) => tape.push(...inputBuffer.getChannelData(0));
    connect.call(connect.call(this, recorder), target);
    return connect.call(this, target);
  };
  window.peak = () => {
    const samples = new Float32Array(16384);
    window.ear?.getFloatTimeDomainData(samples);
    return Math.max(...samples.map(Math.abs));
  };
  window.decibelsAt = (hertz) => {
    const bins = new Float32Array(ear.frequencyBinCount);
    ear.getFloatFrequencyData(bins);
    return bins[Math.round((hertz * ear.fftSize) / ear.context.sampleRate)];
  };
  window.button = (text) => [...document.querySelectorAll("button")].find((it) => it.textContent.trim() === text);
  window.linesShown = () =>
    [...document.querySelectorAll(".line .notes")].filter((it) => it.checkVisibility({ opacityProperty: true })).length;
  window.slide = (label, value) =>
    Object.assign(document.querySelector(`input[aria-label=${label}]`), { value }).dispatchEvent(
      new Event("input", { bubbles: true }),
    );

  // As with wireless headphones that have dozed off, no sound runs until the device wakes.
  window.dozeOff = () => {
    const awake = new Promise((resolve) => (window.wakeDevice = resolve));
    const resume = AudioContext.prototype.resume;
    AudioContext.prototype.resume = async function () {
      await Promise.all([this.suspend(), awake]);
      return resume.call(this);
    };
  };

  window.failOnce = (prototype, name) => {
    const real = prototype[name];
    prototype[name] = async () => {
      prototype[name] = real;
      throw new DOMException("A planted fault.", "InvalidStateError");
    };
  };
}

const sampleRate = 32000;

// How much of this pitch the samples have, in a band that's wide enough for a singer's vibrato.
function strengthOf(pitch, samples) {
  const strengths = [-0.2, -0.1, 0, 0.1, 0.2].map((detuning) => {
    const turn = (2 * Math.PI * 440 * 2 ** ((pitch + detuning - 69) / 12)) / sampleRate;
    const faded = samples.map((sample, i) => sample * Math.sin((Math.PI * i) / samples.length));
    const along = (wave) => faded.reduce((total, sample, i) => total + sample * wave(turn * i), 0);
    return Math.hypot(along(Math.cos), along(Math.sin));
  });
  return Math.hypot(...strengths);
}

// Where a sound begins, after a quarter of a second or more of quiet.
function phraseStarts(samples) {
  const starts = [];
  let lastLoud = -Infinity;
  samples.forEach((sample, i) => {
    if (Math.abs(sample) < 0.01) return;
    if (i - lastLoud > sampleRate / 4) starts.push(i);
    lastLoud = i;
  });
  return starts;
}

// Whether each pitch comes in on its own tick and in tune, with nothing an octave below it.
function hasPhrase(samples, pitches, tickSeconds) {
  const size = tickSeconds * sampleRate;
  return phraseStarts(samples)
    .filter((start) => start + pitches.length * size <= samples.length)
    .map((start) => pitches.map((_, tick) => samples.slice(start + tick * size, start + (tick + 1) * size)))
    .some((ticks) =>
      pitches.every((pitch, tick) => {
        const wrong = [pitch - 12, pitch - 1, pitch + 1].map((other) => strengthOf(other, ticks[tick]));
        const early = strengthOf(pitch, ticks[tick - 1] ?? []);
        return strengthOf(pitch, ticks[tick]) > 3 * Math.max(early, ...wrong);
      }),
    );
}

let isOffline = false;

async function serveSite() {
  const server = createServer(async (request, response) => {
    if (isOffline) return request.socket.destroy();
    const path = new URL(request.url, "http://127.0.0.1").pathname;
    const body = await readFile(join(process.env.SITE, path === "/" ? "index.html" : path)).catch(() => null);
    response.writeHead(body ? 200 : 404, { "content-type": path === "/" ? "text/html" : "text/javascript" });
    response.end(body);
  });
  await once(server.listen(0, "127.0.0.1").unref(), "listening");
  return `http://127.0.0.1:${server.address().port}`;
}

// Returns a function that sends a DevTools command, and waits for its result.
function connectTo(chromium) {
  const waiting = [];
  let unread = "";
  chromium.stdio[4].setEncoding("utf8").on("data", (text) => {
    const messages = (unread + text).split("\0");
    unread = messages.pop();
    for (const { id, result } of messages.map((it) => JSON.parse(it))) waiting[id]?.(result);
  });
  return (method, params, sessionId) =>
    new Promise((resolve) => {
      const id = waiting.push(resolve) - 1;
      chromium.stdio[3].write(JSON.stringify({ id, method, params, sessionId }) + "\0");
    });
}

async function listen(send) {
  const { targetId } = await send("Target.createTarget", { url: "about:blank" });
  const { sessionId } = await send("Target.attachToTarget", { targetId, flatten: true });
  const run = async (expression) =>
    (await send("Runtime.evaluate", { expression, userGesture: true, returnByValue: true }, sessionId))?.result.value;
  const expectSoon = async (what, condition) => {
    for (let tries = 0; !(await run(condition)); tries += 1) {
      assert(tries < 300, `It never happened that ${what}.`);
      await sleep(100);
    }
  };
  const expectLines = (count) =>
    expectSoon(
      `the dome settles on ${count} of its lines`,
      `!document.getAnimations().some((it) => it.transitionProperty === "opacity") && linesShown() === ${count}`,
    );

  await send("Page.enable", {}, sessionId);
  await send("Page.addScriptToEvaluateOnNewDocument", { source: `(${installEar})()` }, sessionId);
  const site = await serveSite();

  // One choir sings a new note on every half beat, and this follows its bass. The phrase comes
  // around every eight seconds, in case a busy machine makes the sound skip.
  await send("Page.navigate", { url: `${site}/?line=${"345678----------".repeat(2)}&mood=open&tempo=60` }, sessionId);
  await expectSoon("the phrase loads", `button("Open")?.ariaPressed === "true"`);
  await run(`slide("Choirs", 1); button("Sing").click()`);
  const deadline = Date.now() + 60_000;
  for (let heard = []; !hasPhrase(heard, [44, 46, 48, 51, 53, 56], 0.5); ) {
    assert(Date.now() < deadline, "The phrase was never heard whole, with each note in its own half beat.");
    await sleep(2000);
    heard = heard.concat(await run("tape.splice(0)"));
  }

  // A page test can't tell that a line is transparent.
  await run(`button("Pause").click(); slide("Choirs", 8)`);
  await expectLines(1);

  await send("Page.navigate", { url: `${site}/?line=${"3".repeat(32)}&tempo=110` }, sessionId);
  await expectSoon("the page loads", `Boolean(button("Sing"))`);

  await run(`button("Sing").click()`);
  await expectSoon("the choir sings an A flat", `peak() > 0.1 && decibelsAt(415.3) > decibelsAt(392) + 20`);
  await run(`button("Solemn").click()`);
  await expectSoon("it moves to a G", `peak() > 0.1 && decibelsAt(392) > decibelsAt(415.3) + 20`);
  await expectSoon("all forty join", `document.body.textContent.includes("40 voices are singing")`);
  assert((await run("peak()")) < 0.9, "Forty voices overload.");
  await expectLines(8);

  const pauseForLong = async () => {
    await run(`button("Pause").click()`);
    await expectSoon("a pause is silent", `peak() < 0.001 && ear.context.state === "suspended"`);
  };
  await pauseForLong();
  await run(`button("Sing").click()`);
  await expectSoon("the choir comes back", `peak() > 0.1`);

  const openAfresh = async () => {
    await run("window.isOld = true");
    await send("Page.navigate", { url: `${site}/?line=${"3".repeat(32)}&tempo=110` }, sessionId);
    await expectSoon("the page loads afresh", `!window.isOld && Boolean(button("Sing"))`);
  };
  const expectRecovery = async (fault) => {
    await run(`button("Sing").click()`);
    await expectSoon(`it reports ${fault}`, `document.body.textContent.includes("can't be heard")`);
    isOffline = false;
    await run(`button("Pause").click()`);
    await expectSoon("it pauses", `Boolean(button("Sing"))`);
    await run(`button("Sing").click()`);
    await expectSoon(`it gets over ${fault}`, `peak() > 0.1 && !document.body.textContent.includes("can't be heard")`);
  };

  await openAfresh();
  isOffline = true;
  await expectRecovery("a lost connection");
  await pauseForLong();
  await run(`failOnce(AudioContext.prototype, "resume")`);
  await expectRecovery("a device that's busy");
  await openAfresh();
  await run(`failOnce(Worklet.prototype, "addModule")`);
  await expectRecovery("an audio thread that won't start");

  const expectPatience = async (when) => {
    await run(`dozeOff(); button("Sing").click()`);
    await expectSoon("it gets ready to sing", `Boolean(button("Pause"))`);
    const beam = `document.querySelector(".beam").style.rotate`;
    const start = await run(beam);
    await sleep(1200);
    assert.equal(await run(beam), start, `Notes go by unheard ${when}, while the device wakes.`);
    await run("wakeDevice()");
    await expectSoon(`the choir is heard ${when}`, `peak() > 0.1`);
  };

  await pauseForLong();
  await expectPatience("after a long pause");
  await openAfresh();
  await expectPatience("at the start");
  await openAfresh();
  await run(`dozeOff(); button("Sing").click()`);
  await expectSoon("it goes on without a device that never wakes", `Boolean(document.querySelector(".choir-1.joined"))`);

  // A page that's served without https has no audio thread.
  const source = "delete BaseAudioContext.prototype.audioWorklet";
  await send("Page.addScriptToEvaluateOnNewDocument", { source }, sessionId);
  await send("Page.reload", {}, sessionId);
  await expectSoon("the page loads again", `Boolean(button("Sing"))`);
  await run(`button("Sing").click()`);
  await expectSoon("it explains the silence", `document.body.textContent.includes("can't be heard")`);
  await expectSoon("the round goes on", `document.body.textContent.includes("40 voices are singing")`);
}

const profile = await mkdtemp(join(tmpdir(), "forty-voices-"));
const flags = ["--headless", "--mute-audio", "--remote-debugging-pipe", `--user-data-dir=${profile}`];

// Chromium's own sandbox isn't available to root, which is who a container's tests run as.
if (process.getuid?.() === 0) flags.push("--no-sandbox");

const chromium = spawn(process.env.CHROME_PATH ?? "chromium", flags, {
  stdio: ["ignore", "ignore", "ignore", "pipe", "pipe"],
});

try {
  await once(chromium, "spawn");
  await listen(connectTo(chromium));
} catch (error) {
  if (error.code !== "ENOENT") throw error;
  await writeFile(process.env.SKIP_FILE, "Chromium isn't installed.");
} finally {
  if (chromium.pid && chromium.kill()) await once(chromium, "close");
  await rm(profile, { recursive: true, force: true, maxRetries: 10 });
}
