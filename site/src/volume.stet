// Keeps the choir from overloading. The voices share a fixed amount of power, and a limiter catches
// the rare moment when many of their waves happen to peak together.
import ./round { Choir, ChoirCount }
import ./voices { voices_per_choir }
import ./vowels { sample_rate }

// A loudspeaker overloads at 1.
pub const ceiling = 0.9

const full_power = 0.028

pub data Stereo { left: F64 = 0.0, right: F64 = 0.0 }

// The first choir has half the power to itself, and each of the others adds a fourteenth. So the
// round swells as they join, while each singer gets quieter.
pub fn voice_power(choirs: ChoirCount) -> F64 {
  // The voices' total is from half of `full_power` to all of it. These bounds are a little wider,
  // for rounding, and are written out so that a slip in that constant can't move them too.
  claim 0.013 <= result * F64(choirs * voices_per_choir) <= 0.029

  full_power * F64(choirs + 6) / 14.0 / F64(choirs * voices_per_choir)
}

// A singer in the picked choir has this many times the power of any other.
const picked_weight = 4

// What a pick multiplies this choir's power by. The picked choir gains just what the others give
// up, and those that are resting count too, so that the balance holds still.
pub fn emphasis(choir: Choir, choirs: ChoirCount, picked: Choir?) -> F64 {
  claim if picked is none or choirs == 1 { result == 1.0 }
  claim if picked is some(chosen) and chosen >= choirs { result == 1.0 }

  // A pick never drowns a choir out, nor makes a singer louder than those who open the round alone.
  claim result >= 0.39 and result * voice_power(choirs) <= voice_power(1)

  chosen = picked else return 1.0
  if chosen >= choirs or choirs == 1 { return 1.0 }

  softer = F64(choirs) / F64(picked_weight + choirs - 1)
  if choir == chosen { F64(picked_weight) * softer } else { softer }
}

// Every other choir has a quarter of the picked one's power, so they're equal to one another.
pub proof fn the_picked_choir_sings_out(picked: Choir, other: Choir, choirs: ChoirCount) {
  require picked < choirs and other < choirs and other != picked

  claim emphasis(picked, choirs, picked) >= 1.5
  claim emphasis(picked, choirs, picked) == 4.0 * emphasis(other, choirs, picked)
}

const fade_samples = 0.045 * F64(sample_rate)

// Turns a sound up or down gradually, so that it never clicks.
pub type Fader { pub readonly gain: F64, pub readonly wanted_gain: F64 }

pub fn Fader.new(gain: F64) -> Fader { Fader { gain, wanted_gain: gain } }

pub fn Fader.move_to(edit self, gain: F64) { @wanted_gain = gain }

pub fn Fader.apply(edit self, sample: F64) -> F64 {
  claim identical(@wanted_gain, old @wanted_gain)

  // One that's left at 1 makes no difference to the sound.
  claim if old @gain == 1.0 and @wanted_gain == 1.0 and sample.is_finite() {
    @gain == 1.0 and result == sample
  }

  if @gain != @wanted_gain {
    gap = @wanted_gain - @gain

    // Rounding would leave it a hair short for ever.
    @gain = if gap.abs() < 1e-6 { @wanted_gain } else { @gain + gap / fade_samples }
  }

  @gain * sample
}

// This is a hair under the ceiling, to leave room for rounding.
const threshold = 0.89
const recovery_per_sample = 0.9999

// It turns the sound down at once and back up slowly, which distorts far less than clipping does.
pub type Limiter { peak: F64 = 0.0 }
  claim 0.0 <= @peak <= 1000.0

pub fn Limiter.new() -> Limiter { Limiter {} }

pub fn Limiter.limit(edit self, sound: Stereo) -> Stereo {
  claim result.left.abs() <= ceiling and result.right.abs() <= ceiling

  // Nothing that the choir sings comes near this, but a NaN would get past the rest.
  if not (sound.left.abs() <= 1000.0 and sound.right.abs() <= 1000.0) { return Stereo {} }

  @peak = max(max(sound.left.abs(), sound.right.abs()), @peak * recovery_per_sample)
  if @peak <= threshold { return sound }
  Stereo { left: sound.left / @peak * threshold, right: sound.right / @peak * threshold }
}
