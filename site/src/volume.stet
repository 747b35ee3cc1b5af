// Keeps the choir from overloading. The voices share a fixed amount of power, and a limiter catches
// the rare moment when many of their waves happen to peak together.
import ./performance { ChoirCount }
import ./voices { voices_per_choir }

// A loudspeaker overloads at 1.
pub const ceiling = 0.9

const full_power = 0.028

pub data Stereo { left: F64 = 0.0, right: F64 = 0.0 }

// The first choir has half the power to itself, and each of the others adds a fourteenth. So the
// round swells as they join, while each singer gets quieter.
pub fn voice_power(choirs: ChoirCount) -> F64 {
  claim 0.013 <= result * F64(choirs * voices_per_choir) <= 0.029

  full_power * F64(choirs + 6) / 14.0 / F64(choirs * voices_per_choir)
}

// This is a hair under the ceiling, to leave room for rounding.
const threshold = 0.89
const recovery_per_sample = 0.9999

// It turns the sound down at once and back up slowly, which distorts far less than clipping does.
pub type Limiter { peak: F64 = 0.0 }
  claim 0.0 <= @peak <= 1000.0

pub fn Limiter.new() -> Limiter { Limiter {} }

pub fn Limiter.limit(edit self, sound: Stereo) -> Stereo {
  claim result.left.abs() <= ceiling and result.right.abs() <= ceiling

  // Nothing that the choir sings comes near this, but a NaN would get past the rest.
  if not (sound.left.abs() <= 1000.0 and sound.right.abs() <= 1000.0) { return Stereo {} }

  @peak = max(max(sound.left.abs(), sound.right.abs()), @peak * recovery_per_sample)
  if @peak <= threshold { return sound }
  Stereo { left: sound.left / @peak * threshold, right: sound.right / @peak * threshold }
}
