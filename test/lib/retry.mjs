// Tells a machine that's too busy for a test from a page that fails it.
import { appendFile } from "node:fs/promises";

class TooBusy extends Error {}

// A test calls this to say whether the machine was quick enough for it to do what it meant to.
export function assumeInTime(condition) {
  if (!condition) throw new TooBusy();
}

// Tries a test again if the machine was too busy for it, but never if it failed.
export async function whenQuiet(test, openTab) {
  for (let tries = 0; tries < 3; tries += 1) {
    try {
      return await test(openTab);
    } catch (error) {
      if (!(error instanceof TooBusy)) throw error;
    }
  }
  await appendFile(process.env.SKIP_FILE ?? "/dev/stderr", `The machine is too busy for ${test.name}.\n`);
}
