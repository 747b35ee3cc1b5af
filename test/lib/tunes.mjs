// The tunes that several scripts play.
export const openingTune = { line: "33313344666666--44445577553333--", mood: "bright", choirs: 8, tempo: 75 };

// One choir sings a new note on each of six half beats, twice a lap. These are its bass's pitches.
export const stair = { line: "345678----------".repeat(2), mood: "open", choirs: 1 };
export const stairPitches = [44, 46, 48, 51, 53, 56];
