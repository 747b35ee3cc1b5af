// Finds the notes in a sound.
export const sampleRate = 32000;

// How much of this pitch the samples have, in a band that's wide enough for a singer's vibrato.
export function strengthOf(pitch, samples) {
  const strengths = [-0.2, -0.1, 0, 0.1, 0.2].map((detuning) => {
    const turn = (2 * Math.PI * 440 * 2 ** ((pitch + detuning - 69) / 12)) / sampleRate;
    const faded = samples.map((sample, i) => sample * Math.sin((Math.PI * i) / samples.length));
    const along = (wave) => faded.reduce((total, sample, i) => total + sample * wave(turn * i), 0);
    return Math.hypot(along(Math.cos), along(Math.sin));
  });
  return Math.hypot(...strengths);
}
