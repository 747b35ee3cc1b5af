import math { tau }
import ./player { Player }
import ./synth { Synth }
import ./vowels { sample_rate, samples_in }

pub trait Source { play_into(edit self, edit block: [F32]) }

pub Player is Source {
  fn play_into(edit self, edit block: [F32]) { @fill(edit block) }
}

pub Synth is Source {
  fn play_into(edit self, edit block: [F32]) { @fill(edit block) }
}

// Plays on, and returns the left and right samples by turns.
pub fn listen<T: Source>(edit source: T, seconds: F64) -> List<F64> {
  var block = List.filled(2 * samples_in(seconds), F32(0))
  source.play_into(edit block)
  block.map(sample => F64(sample))
}

// These two make one channel of the samples that come by turns. A pitch is measured in just one.
pub fn both_ears(samples: [F64]) -> List<F64> {
  samples.chunks(2).map(frame => frame[0] + frame[1])
}

pub type Ear = left | right

pub fn one_ear(samples: [F64], ear: Ear) -> List<F64> {
  samples.chunks(2).map(frame => frame[Int(ear)])
}

pub fn power(samples: [F64]) -> F64 { math.dot(samples, samples) / F64(samples.size) }
pub fn loudness(samples: [F64]) -> F64 { power(samples).sqrt() }

// How much of this frequency the samples have.
pub fn strength_at(samples: [F64], hertz: F64) -> F64 {
  var x = 0.0, y = 0.0
  for i, sample in samples {
    angle = tau * (hertz * F64(i) / F64(sample_rate)).floor_mod(1.0)
    x += sample * angle.cos()
    y += sample * angle.sin()
  }

  x.hypot(y) / F64(samples.size)
}

// Tuning is worked out afresh here, from middle C, so that a slip in `hertz_of` is heard. Vibrato
// spreads a note unevenly over a band, so this listens to a quarter of a semitone on each side.
pub fn strength_of_pitch(samples: [F64], pitch: Int) -> F64 {
  band = List.filled_by(11, i => F64(pitch - 60) + 0.05 * F64(i - 5))
  loudness(band.map(semitones => strength_at(samples, 261.626 * (1.059463).pow(semitones))))
}

// Whether this pitch stands out from the semitones on either side.
pub fn has_pitch(samples: [F64], pitch: Int) -> Bool {
  beside = max(strength_of_pitch(samples, pitch - 1), strength_of_pitch(samples, pitch + 1))
  strength_of_pitch(samples, pitch) > 3.0 * beside
}
