import ./playhead { fastest }
import ./entrances { allows_shift }
import ./scale { Scale }
import ./sound_helpers { loudness, strength_at }

fn next_samples(edit singer: Singer, waves: Waves, count: Int) -> List<F64> {
  var samples = List<F64>()
  for _ in 0..count { samples.push(singer.next_sample(waves)) }
  samples
}

test "a singer is in tune and at the level asked for, and then falls silent" {
  var rng = random.new(1), singer = Singer(edit rng)
  waves = Waves()
  for (pitch, hertz) in [(32, 51.91), (57, 220.0), (69, 440.0), (84, 1046.5)] {
    for syllable in Syllable.all {
      singer.sing(Tone { pitch, syllable, starts_note: true }, 0.1)
      held = next_samples(edit singer, waves, 24_000)[8000..]
      expect loudness(held).is_near(0.1, 0.003)
      for semitone in [0.944, 1.059] {
        expect strength_at(held, hertz) > 3.0 * strength_at(held, hertz * semitone)
      }
    }
  }

  singer.rest()
  expect loudness(next_samples(edit singer, waves, 32_000)[24_000..]) == 0.0
}

test "a singer reaches both ends of every scale, however it's shifted" {
  var rng = random.new(1), singer = Singer(edit rng)
  waves = Waves()
  for scale in Scale.all {
    for shift in 0..=3 {
      if not allows_shift(scale, shift) { continue }
      for pitch in [scale.pitch(-shift) - 12, scale.pitch(8 + shift) + 12] {
        singer.sing(Tone { pitch, syllable: :ia, starts_note: true }, 0.1)
        expect loudness(next_samples(edit singer, waves, 8000)) > 0.05
      }
    }
  }
}

// How many samples half a beat has, at the fastest tempo.
const shortest_tick = 32_000 * 30 / fastest

fn note(pitch: Int) -> Tone { Tone { pitch, syllable: :le, starts_note: true } }

// A low note has too few cycles in half a beat to measure, so this asks the singer.
fn is_in_tune(singer: Singer, pitch: Int) -> Bool {
  (69.0 + 12.0 * (singer.cycles_per_sample * 32_000.0 / 440.0).log2()).is_near(F64(pitch), 0.3)
}

// From the lowest ring to the highest is at most 20 semitones.
test "after the widest leap, a singer is in tune for the last half of the shortest note" {
  var rng = random.new(1), singer = Singer(edit rng)
  waves = Waves()
  for low in 32..=64 {
    for pitch in [low, low + 20] {
      singer.sing(note(pitch), 0.1)
      for sample in 0..shortest_tick {
        _ = singer.next_sample(waves)
        expect sample < shortest_tick / 2 or is_in_tune(singer, pitch)
      }
    }
  }
}

test "the shortest rest is heard, and the next note begins in tune" {
  var rng = random.new(1), singer = Singer(edit rng)
  waves = Waves()
  singer.sing(note(50), 0.1)
  _ = next_samples(edit singer, waves, shortest_tick)
  singer.rest()
  expect loudness(next_samples(edit singer, waves, shortest_tick)[shortest_tick / 2..]) < 0.005
  singer.sing(note(70), 0.1)
  _ = next_samples(edit singer, waves, 100)
  expect is_in_tune(singer, 70)
}

test "a long note sounds just as if it had one cue" {
  var rng = random.new(1), cued = Singer(edit rng)
  waves = Waves()
  cued.sing(note(60), 0.1)
  _ = next_samples(edit cued, waves, shortest_tick)
  var left_alone = copy cued
  cued.sing(Tone { ..note(60), starts_note: false }, 0.1)
  expect next_samples(edit cued, waves, shortest_tick)
    == next_samples(edit left_alone, waves, shortest_tick)
}
