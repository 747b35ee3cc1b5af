// Ways to make the page busy on purpose.

// Each stall is its start, by the tape's clock, and its length.
export const stalling = (stalls) => (tab) =>
  tab.run(`(async () => {
    for (const [start, seconds] of ${JSON.stringify(stalls)}) {
      await reach(start);
      stall(seconds);
    }
  })()`);

export const slowDown = (tab) => tab.send("Emulation.setCPUThrottlingRate", { rate: 4 });
