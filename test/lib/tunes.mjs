// The tunes that several scripts play, and a tab to play one in.
export const openingTune = { line: "33313344666666--44445577553333--", mood: "bright", choirs: 8, tempo: 75 };

// One choir sings a new note on each of six half beats, twice a lap. These are its bass's pitches.
export const stair = { line: "345678----------".repeat(2), mood: "open", choirs: 1 };
export const stairPitches = [44, 46, 48, 51, 53, 56];

// One note that never ends. It's an A flat, and all forty voices have joined in four seconds.
export const drone = { line: "3".repeat(32), mood: "bright", choirs: 8, tempo: 110 };

// Calls `equip` with a blank tab, opens the tune there, calls `use`, and closes it.
export async function withTune(openTab, { line, mood, choirs, tempo }, use, equip = async () => {}) {
  const tab = await openTab();
  try {
    await tab.send("Emulation.setDeviceMetricsOverride", { width: 390, height: 800, deviceScaleFactor: 1, mobile: false });
    await tab.send("Page.setDownloadBehavior", { behavior: "deny" });
    await equip(tab);
    await tab.visit(`/?line=${line}&mood=${mood}&tempo=${tempo}`);
    await tab.expectSoon("the tune loads", `document.querySelector("[aria-label=Tempo]")?.value === "${tempo}"`);
    await tab.run(`slide("Choirs", ${choirs})`);
    return await use(tab);
  } finally {
    await tab.close();
  }
}
