import math { tau }
import ./vowels { sample_rate }

pub fn loudness(samples: [F64]) -> F64 { (math.dot(samples, samples) / F64(samples.size)).sqrt() }

// How much of this frequency the samples have.
pub fn strength_at(samples: [F64], hertz: F64) -> F64 {
  var x = 0.0, y = 0.0
  for i, sample in samples {
    angle = tau * (hertz * F64(i) / F64(sample_rate)).floor_mod(1.0)
    x += sample * angle.cos()
    y += sample * angle.sin()
  }

  x.hypot(y) / F64(samples.size)
}
