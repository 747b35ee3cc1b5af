// What the words in the rules mean, for the claims to use. It's written apart from the code, and
// takes none of its functions or numbers, so that one slip can't change both.
import ./entrances { Delay, Entrance, Shift, Tune }
import ./melody { Melody }
import ./scale { Scale }
import ./voices { Tone }

// One octave of each mood, from the lowest ring up. Home is the fourth note: A flat or G.
spec fn lowest_octave(scale: Scale) -> [Int] {
  match scale {
    :bright => [51, 53, 55, 56, 58, 60, 61]   // E♭ F G A♭ B♭ C D♭
    :ancient => [50, 52, 53, 55, 57, 58, 60]  // D E F G A B♭ C
    :solemn => [50, 51, 53, 55, 57, 58, 60]   // D E♭ F G A B♭ C
    :open => [48, 51, 53, 56, 58]             // C E♭ F A♭ B♭
  }
}

pub spec fn pitch(scale: Scale, step: Int) -> Int {
  notes = lowest_octave(scale)
  notes[step.floor_mod(notes.size)] + 12 * step.floor_div(notes.size)
}

// A line that rises on the dome rises in the ear, however it's shifted, and never by a leap.
pub proof fn a_step_up_is_higher(scale: Scale, step: Int) {
  claim 1 <= pitch(scale, step + 1) - pitch(scale, step) <= 3
}

// A unison, a third, a fourth, a fifth or a sixth, with any number of octaves added.
pub spec fn is_consonant(a: Int, b: Int) -> Bool { (a - b).abs() % 12 is 0 | 3 | 4 | 5 | 7 | 8 | 9 }

// A choir comes in on a beat of its own, and is shifted by at most three steps, or two in the Open
// mood.
pub spec fn is_available(scale: Scale, entrance: Entrance, singing: [Entrance]) -> Bool {
  widest = if scale == :open { 2 } else { 3 }
  -widest <= entrance.shift <= widest and every other in singing { other.delay != entrance.delay }
}

// A claim about every Entrance would say less if that type were narrowed.
pub proof fn no_entrance_is_left_out(delay: Int, shift: Int) {
  claim (Delay.of(delay) is not none) == (0 <= delay <= 15)
  claim (Shift.of(shift) is not none) == (-3 <= shift <= 3)
}

// The step that a copy of the line is on, so many half beats after the top of the dome.
pub spec fn copy_step(tune: Tune, entrance: Entrance, tick: Int) -> Int? {
  drawn = try tune.melody.steps[(tick - 2 * entrance.delay).floor_mod(32)]
  drawn + entrance.shift
}

pub spec fn copy_pitch(tune: Tune, entrance: Entrance, tick: Int) -> Int? {
  pitch(tune.scale, try copy_step(tune, entrance, tick))
}

// A note begins wherever the line changes, and at the top of the dome.
pub spec fn begins_note(melody: Melody, place: Int) -> Bool {
  place == 0 or melody.steps.get(place) != melody.steps.get(place - 1)
}

// Of each five voices, two sing an octave up and one an octave down.
pub spec fn semitones_above_choir(voice: Int) -> Int { [12, 12, 0, 0, -12][voice.floor_mod(5)] }

pub spec fn voice_pitch(tune: Tune, entrance: Entrance, voice: Int, tick: Int) -> Int? {
  (try copy_pitch(tune, entrance, tick)) + semitones_above_choir(voice)
}

pub spec fn pitch_of(tone: Tone?) -> Int? { (try tone).pitch }

// A rest clashes with nothing.
pub spec fn is_clash(a: Int?, b: Int?) -> Bool {
  (a, b) is (some(x), some(y)) and not is_consonant(x, y)
}

pub spec fn copies_clash(tune: Tune, a: Entrance, b: Entrance, tick: Int) -> Bool {
  is_clash(copy_pitch(tune, a, tick), copy_pitch(tune, b, tick))
}

// One clash is one tick of the lap at which the new choir clashes with one that's singing.
pub spec fn lap_clashes(tune: Tune, entrance: Entrance, singing: [Entrance]) -> Int {
  range_list(0, 32).sum(tick => singing.count(other => copies_clash(tune, entrance, other, tick)))
}

// How far the line rises between two half beats. It's none if either is a rest, or is off its end.
pub spec fn rise(melody: Melody, from: Int, to: Int) -> Int? {
  (try try melody.steps.get(to)) - (try try melody.steps.get(from))
}

// The line climbs or stays level from this half beat to the next, or descends if `sign` is -1.
pub spec fn carries_on(melody: Melody, sign: Int, place: Int) -> Bool {
  rise(melody, place, place + 1) is some(steps) and sign * steps >= 0
}

// A climb or a descent runs from a turn, a rest or an end of the line to the next.
pub spec fn is_slope(melody: Melody, sign: Int, from: Int, to: Int) -> Bool {
  not carries_on(melody, sign, from - 1)
    and not carries_on(melody, sign, to)
    and (every place in from..to { carries_on(melody, sign, place) })
    and rise(melody, from, to) is some(steps)
    and sign * steps > 0
}

// No note is split, no two that touch change places, and no slope is flattened altogether.
pub spec fn still_slopes(drawn: Melody, now: Melody, sign: Int) -> Bool {
  (every place in 0..32 {
    if carries_on(drawn, sign, place) { carries_on(now, sign, place) }
  })
    and every to in 0..32 {
      every from in 0..to {
        if is_slope(drawn, sign, from, to) {
          rise(now, from, to) is some(steps) and sign * steps > 0
        }
      }
    }
}

// Rests and kept half beats are as they were, and no other has moved by more than a step.
pub spec fn stays_close(drawn: Melody, kept: [Bool], now: Melody) -> Bool {
  every place in 0..32 {
    now.steps[place] == drawn.steps[place]
      or (not kept[place]
        and (drawn.steps[place], now.steps[place]) is (some(a), some(b))
        and (a - b).abs() == 1)
  }
}

pub spec fn is_still_my_line(drawn: Melody, kept: [Bool], now: Melody) -> Bool {
  stays_close(drawn, kept, now) and still_slopes(drawn, now, 1) and still_slopes(drawn, now, -1)
}
