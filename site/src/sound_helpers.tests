import math { tau }
import ./vowels { sample_rate }

pub fn power(samples: [F64]) -> F64 { math.dot(samples, samples) / F64(samples.size) }
pub fn loudness(samples: [F64]) -> F64 { power(samples).sqrt() }

// How much of this frequency the samples have.
pub fn strength_at(samples: [F64], hertz: F64) -> F64 {
  var x = 0.0, y = 0.0
  for i, sample in samples {
    angle = tau * (hertz * F64(i) / F64(sample_rate)).floor_mod(1.0)
    x += sample * angle.cos()
    y += sample * angle.sin()
  }

  x.hypot(y) / F64(samples.size)
}

// Tuning is worked out afresh here, from middle C, so that a slip in `hertz_of` is heard. Vibrato
// spreads a note unevenly over a band, so this listens to a quarter of a semitone on each side.
pub fn strength_of_pitch(samples: [F64], pitch: Int) -> F64 {
  band = List.filled_by(11, i => F64(pitch - 60) + 0.05 * F64(i - 5))
  loudness(band.map(semitones => strength_at(samples, 261.626 * (1.059463).pow(semitones))))
}

// Whether this pitch stands out from the semitones on either side.
pub fn has_pitch(samples: [F64], pitch: Int) -> Bool {
  beside = max(strength_of_pitch(samples, pitch - 1), strength_of_pitch(samples, pitch + 1))
  strength_of_pitch(samples, pitch) > 3.0 * beside
}

pub fn both_ears(samples: [F64]) -> List<F64> {
  samples.chunks(2).map(frame => frame[0] + frame[1])
}
