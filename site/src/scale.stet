// Turns steps into pitches, and says which pitches clash. A pitch is in semitones, and 60 is
// middle C.
import ./theory

pub const semitones_per_octave = 12

// The scale's home note isn't the lowest step, so that a tune can dip below it.
pub const home_step = 3

// These are the major, Dorian, natural minor and major pentatonic scales.
pub table Scale | label: Str | home: Int | semitones: [Int] {
  bright        | "Bright"   | 56        | [0, 2, 4, 5, 7, 9, 11]
  ancient       | "Ancient"  | 55        | [0, 2, 3, 5, 7, 9, 10]
  solemn        | "Solemn"   | 55        | [0, 2, 3, 5, 7, 8, 10]
  open          | "Open"     | 56        | [0, 2, 4, 7, 9]
}

pub fn Scale.steps_per_octave(self) -> Int { @semitones.size }

// The scale goes on through the octaves in both directions.
pub fn Scale.pitch(self, step: Int) -> Int {
  claim result == theory.pitch(self, step)

  above_home = step - home_step
  octave = above_home.floor_div(@steps_per_octave())
  @home + octave * semitones_per_octave + @semitones[above_home.floor_mod(@steps_per_octave())]
}

// Two pitches clash if they're a second, a seventh or a tritone apart, in whatever octaves.
pub fn is_clash(a: Int, b: Int) -> Bool {
  claim result == not theory.is_consonant(a, b)

  (a - b).floor_mod(semitones_per_octave) is 1 | 2 | 6 | 10 | 11
}
