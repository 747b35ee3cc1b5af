// What each of the forty voices sings. The five in a choir share an entrance, and sing in octaves.
import ./melody { Melody, Place, place_of, ticks_per_beat, ticks_per_lap }
import ./round { Choir, Round, choir_count }
import ./theory
import ./vowels { has_wave }

pub table Part | octave: Int {
  soprano      | 1
  alto         | 1
  tenor        | 0
  baritone     | 0
  bass         | -1
}

pub const voices_per_choir = 5
pub const voice_count = choir_count * voices_per_choir

pub type Voice = Int where 0 <= it < voice_count

pub fn choir_of(voice: Voice) -> Choir { voice / voices_per_choir }
pub fn part_of(voice: Voice) -> Part { Part.all[voice % voices_per_choir] }

// Each note has the next syllable of "alleluia", which helps the ear to recognize a copy.
pub type Syllable = al | le | lu | ia

// One tick of a note.
pub data Tone { pitch: Int, syllable: Syllable, starts_note: Bool }

// What every voice sings for one tick, with none for a voice that's silent.
pub type Chord = [Tone?; voice_count]

pub const silence: Chord = [none; voice_count]

fn syllable_at(melody: Melody, place: Place) -> Syllable {
  earlier_notes = melody.notes().count(note => note.start + note.ticks <= place)
  Syllable.all[earlier_notes % Syllable.all.size]
}

pub fn tone_at(round: Round, voice: Voice, now: Place) -> Tone? {
  claim never panics
  claim theory.pitch_of(result)
    == theory.voice_pitch(round.tune, round.entrances[voice / 5], voice, now)

  tune = round.tune
  entrance = round.entrances[choir_of(voice)]
  step = try tune.step_at(entrance, now)
  place = place_of(now - entrance.delay * ticks_per_beat)
  Tone {
    pitch: tune.scale.pitch(step + part_of(voice).octave * tune.scale.steps_per_octave()),
    syllable: syllable_at(tune.melody, place),
    starts_note: tune.melody.starts_note(place),
  }
}

// From its entrance on, a voice has the line's own steps, rests and lengths, and one shift that
// doesn't depend on where it has got to.
pub proof fn every_voice_sings_the_line(round: Round, voice: Voice, place: Place) {
  spec tune = round.tune
  spec entrance = round.entrances[voice / 5]
  spec sung = tone_at(round, voice, (2 * entrance.delay + place) % 32)
  claim (sung is none) == (tune.melody.steps[place] is none)
  claim if (sung, tune.melody.steps[place]) is (some(tone), some(step)) {
    tone.pitch
        == theory.pitch(tune.scale, step + entrance.shift) + theory.semitones_above_choir(voice)
      and tone.starts_note == theory.begins_note(tune.melody, place)
  }
}

// A pitch with no wave would panic on the audio thread, and silence the page until it's reloaded.
pub proof fn every_tone_can_be_sung(round: Round, voice: Voice, now: Place) {
  claim if tone_at(round, voice, now) is some(tone) { has_wave(tone.pitch) }
}
