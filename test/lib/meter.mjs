// Measures what's reaching the loudspeaker just now. The recorder in tape.mjs needs a working audio
// thread and the content policy turned off. This needs neither, so it hears the page as it's served,
// even one whose sound has failed and started afresh.
import { withTune } from "./tunes.mjs";

// This runs in the page before its own script.
function installMeter() {
  const { connect } = AudioNode.prototype;
  AudioNode.prototype.connect = function (target) {
    window.meter = connect.call(this, new AnalyserNode(this.context, { fftSize: 16384, smoothingTimeConstant: 0 }));
    return connect.call(this, target);
  };
  window.peak = () => {
    const samples = new Float32Array(16384);
    window.meter?.getFloatTimeDomainData(samples);
    return Math.max(...samples.map(Math.abs));
  };
  window.decibelsAt = (hertz) => {
    const bins = new Float32Array(meter.frequencyBinCount);
    meter.getFloatFrequencyData(bins);
    return bins[Math.round((hertz * meter.fftSize) / meter.context.sampleRate)];
  };
}

export const withMeter = (openTab, tune, use) => withTune(openTab, tune, use, (tab) => tab.install(installMeter));

export async function singAloud(tab) {
  await tab.press("Sing");
  await tab.expectSoon("the choir is heard", "peak() > 0.1");
}

// Pauses until the echo has died away, and the page has put its sound to sleep.
export async function pauseForLong(tab) {
  await tab.press("Pause");
  await tab.expectSoon("a pause is silent", `peak() < 0.001 && meter.context.state === "suspended"`);
}
