// What the words in the rules mean, for the claims to use. It's written apart from the code, and
// takes none of its functions or numbers, so that one slip can't change both.
import ./scale { Scale }

// One octave of each mood, from the lowest ring up. Home is the fourth note: A flat or G.
spec fn lowest_octave(scale: Scale) -> [Int] {
  match scale {
    :bright => [51, 53, 55, 56, 58, 60, 61]   // E♭ F G A♭ B♭ C D♭
    :ancient => [50, 52, 53, 55, 57, 58, 60]  // D E F G A B♭ C
    :solemn => [50, 51, 53, 55, 57, 58, 60]   // D E♭ F G A B♭ C
    :open => [48, 51, 53, 56, 58]             // C E♭ F A♭ B♭
  }
}

pub spec fn pitch(scale: Scale, step: Int) -> Int {
  notes = lowest_octave(scale)
  notes[step.floor_mod(notes.size)] + 12 * step.floor_div(notes.size)
}

// A line that rises on the dome rises in the ear, however it's shifted, and never by a leap.
pub proof fn a_step_up_is_higher(scale: Scale, step: Int) {
  claim 1 <= pitch(scale, step + 1) - pitch(scale, step) <= 3
}

// A unison, a third, a fourth, a fifth or a sixth, with any number of octaves added.
pub spec fn is_consonant(a: Int, b: Int) -> Bool { (a - b).abs() % 12 is 0 | 3 | 4 | 5 | 7 | 8 | 9 }
