// One synthesized voice.
import math { tau }
import random { Rng }
import ./voices { Syllable, Tone }
import ./vowels { Vowel, WaveId, Waves, hertz_of, sample_rate }

// The pitch changes slowly, so it's worked out only once in this many samples.
const tuning_interval = 64
const tuning_seconds = F64(tuning_interval) / F64(sample_rate)

const glide_seconds = 0.025
const swell_samples = 0.045 * F64(sample_rate)

// These are in semitones.
const vibrato_depth = 0.13
const drift_depth = 0.06

// The mouth passes through one shape on its way to the one that it holds.
table shapes(syllable: Syllable) -> (Vowel, Vowel) {
  :al => (:ah, :ah)
  :le => (:l, :eh)
  :lu => (:l, :oo)
  :ia => (:ee, :ah)
}

// No two singers waver alike, which is what makes them sound like a choir and not an organ.
data Habits { vibrato_hertz: F64, drift_hertz: F64, mouth_samples: F64 }

pub type Singer {
  habits: Habits,
  phase: F64,
  seconds: F64,
  pitch: F64 = 60.0,
  wanted_pitch: F64 = 60.0,
  level: F64 = 0.0,
  wanted_level: F64 = 0.0,
  cycles_per_sample: F64 = 0.0,
  samples_to_tuning: Int = 0,
  mouth: Mouth = Mouth {},
}

// It fades from each wave to the next, and always finishes a fade, so that it never clicks.
data Mouth {
  from: WaveId = WaveId(:oo, 60),
  to: WaveId = WaveId(:oo, 60),
  next: WaveId = WaveId(:oo, 60),
  held: WaveId = WaveId(:oo, 60),
  blend: F64 = 1.0,
}

fn Mouth.move_by(edit self, amount: F64) {
  if @blend < 1.0 {
    @blend = min(@blend + amount, 1.0)
  } else if @to != @next or @to != @held {
    (@from, @to, @next, @blend) = (@to, @next, @held, 0.0)
  }
}

fn Mouth.sample(self, waves: Waves, phase: F64) -> F64 {
  sample = waves.sample(@to, phase)
  if @blend == 1.0 { return sample }
  sample * @blend + waves.sample(@from, phase) * (1.0 - @blend)
}

pub fn Singer.new(edit rng: Rng) -> Singer {
  habits = Habits {
    vibrato_hertz: 4.6 + 1.5 * rng.float(),
    drift_hertz: 0.2 + 0.6 * rng.float(),
    mouth_samples: (0.05 + 0.04 * rng.float()) * F64(sample_rate),
  }

  Singer { habits, phase: rng.float(), seconds: 10.0 * rng.float() }
}

// The pitch and the level that a singer is moving toward.
pub spec fn Singer.aim(self) -> (F64, F64) { (@wanted_pitch, @wanted_level) }

pub fn Singer.sing(edit self, tone: Tone, level: F64) {
  claim identical(@aim(), (F64(tone.pitch), level))

  @wanted_pitch = F64(tone.pitch)

  // After a rest, there's no note to slide from.
  if @wanted_level == 0.0 { @pitch = @wanted_pitch }
  @wanted_level = level

  (opening, held) = shapes(tone.syllable)
  @mouth.held = WaveId(held, tone.pitch)
  @mouth.next = if tone.starts_note { WaveId(opening, tone.pitch) } else { @mouth.held }
}

pub fn Singer.rest(edit self) { @wanted_level = 0.0 }

pub fn Singer.is_silent(self) -> Bool { @wanted_level == 0.0 and @level < 1e-6 }

pub fn Singer.next_sample(edit self, waves: Waves) -> F64 {
  claim identical(@aim(), old @aim())

  if @is_silent() { return 0.0 }
  if @samples_to_tuning == 0 { @retune() }
  @samples_to_tuning -= 1

  @level += (@wanted_level - @level) / swell_samples
  @mouth.move_by(1.0 / @habits.mouth_samples)
  @phase += @cycles_per_sample
  if @phase >= 1.0 { @phase -= 1.0 }
  @level * @mouth.sample(waves, @phase)
}

fn Singer.retune(edit self) {
  @samples_to_tuning = tuning_interval
  @seconds += tuning_seconds
  @pitch += (@wanted_pitch - @pitch) * tuning_seconds / glide_seconds
  waver = vibrato_depth * @swing(@habits.vibrato_hertz) + drift_depth * @swing(@habits.drift_hertz)
  @cycles_per_sample = hertz_of(@pitch + waver) / F64(sample_rate)
}

fn Singer.swing(self, hertz: F64) -> F64 { (tau * (@seconds * hertz).floor_mod(1.0)).sin() }
