// The sound of a throat: one cycle of a wave, for each vowel at each pitch.
import math { tau }
import ./scale { semitones_per_octave }

// A choir has next to nothing above 8 kHz, so a higher rate would only cost a phone its battery.
pub const sample_rate = 32_000

pub fn samples_in(seconds: F64) -> Int { (seconds * F64(sample_rate)).round().to_int_clamped() }

// These are the bottom of the basses and the top of the sopranos, in the widest scale.
const lowest_pitch = 32
const highest_pitch = 84

const wave_size = 1024
const highest_overtone_hertz = 5500.0

// A formant is a frequency at which the mouth resonates. These are a man's, in hertz. A sung L is
// so like a vowel that it's treated as one.
pub table Vowel | formants: [F64] {
  ah            | [680.0, 1080.0, 2600.0, 3100.0, 4200.0]
  eh            | [480.0, 1650.0, 2500.0, 3200.0, 4200.0]
  ee            | [320.0, 1950.0, 2700.0, 3400.0, 4200.0]
  oo            | [350.0, 760.0, 2500.0, 3000.0, 4200.0]
  l             | [310.0, 1200.0, 2800.0, 3400.0, 4200.0]
}

pub fn hertz_of(pitch: F64) -> F64 { 440.0 * ((pitch - 69.0) / F64(semitones_per_octave)).exp2() }

fn resonance(formant: F64, hertz: F64) -> F64 {
  bandwidth = 100.0 + formant * 0.05
  formant * formant / (formant * formant - hertz * hertz).hypot(bandwidth * hertz)
}

fn harmonic_strength(vowel: Vowel, pitch: Int, harmonic: Int) -> F64 {
  // High notes are sung by smaller throats, whose formants are higher.
  smallness = 1.0 + 0.18 * (F64(pitch - 52) / 18.0).clamp(0.0, 1.0)
  hertz = hertz_of(F64(pitch)) * F64(harmonic)
  var strength = F64(harmonic).pow(-0.9)
  for formant in vowel.formants { strength *= resonance(formant * smallness, hertz) }
  strength
}

// Every wave has a mean square of 1, so that no note is louder than another.
fn make_wave(vowel: Vowel, pitch: Int, sine: [F64]) -> List<F64> {
  harmonics = (highest_overtone_hertz / hertz_of(F64(pitch))).to_int_clamped(1, wave_size / 2)
  var wave = List.filled(wave_size, 0.0)
  for harmonic in 1..=harmonics {
    strength = harmonic_strength(vowel, pitch, harmonic)

    // Harmonics that all began together would add up to a spike.
    stagger = harmonic * harmonic * 37
    for i in 0..wave_size {
      wave[i] += strength * sine[(i * harmonic + stagger) % wave_size]
    }
  }

  level = (math.dot(wave, wave) / F64(wave_size)).sqrt()
  wave.map(sample => sample / level)
}

pub type WaveId { index: Int }

pub fn has_wave(pitch: Int) -> Bool { lowest_pitch <= pitch <= highest_pitch }

pub fn WaveId.new(vowel: Vowel, pitch: Int) -> WaveId {
  require has_wave(pitch)

  WaveId { index: (pitch - lowest_pitch) * Vowel.all.size + Int(vowel) }
}

pub type Waves { cycles: List<List<F64>> }

pub fn Waves.new() -> Waves {
  sine = List.filled_by(wave_size, i => (tau * F64(i) / F64(wave_size)).sin())
  var cycles = List<List<F64>>()
  for pitch in lowest_pitch..=highest_pitch {
    for vowel in Vowel.all { cycles.push(make_wave(vowel, pitch, sine)) }
  }

  Waves { cycles }
}

// `phase` is how much of the cycle has gone by, from 0 up to 1.
pub fn Waves.sample(self, id: WaveId, phase: F64) -> F64 {
  wave = @cycles[id.index]
  position = phase * F64(wave_size)
  index = position.floor().to_int_clamped(0, wave_size - 1)
  wave[index] + (wave[(index + 1) % wave_size] - wave[index]) * (position - F64(index))
}
