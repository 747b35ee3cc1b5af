import ./entrances { allows_shift }
import ./scale { Scale }
import ./sound_helpers { loudness, strength_at }

fn listen(edit singer: Singer, waves: Waves, count: Int) -> List<F64> {
  var samples = List<F64>()
  for _ in 0..count { samples.push(singer.next_sample(waves)) }
  samples
}

test "a singer is in tune and at the level asked for, and then falls silent" {
  var rng = random.new(1), singer = Singer(edit rng)
  waves = Waves()
  for (pitch, hertz) in [(32, 51.91), (57, 220.0), (69, 440.0), (84, 1046.5)] {
    for syllable in Syllable.all {
      singer.sing(Tone { pitch, syllable, starts_note: true }, 0.1)
      held = listen(edit singer, waves, 24_000)[8000..]
      expect loudness(held).is_near(0.1, 0.003)
      for semitone in [0.944, 1.059] {
        expect strength_at(held, hertz) > 3.0 * strength_at(held, hertz * semitone)
      }
    }
  }

  singer.rest()
  expect loudness(listen(edit singer, waves, 32_000)[24_000..]) == 0.0
}

test "a singer reaches both ends of every scale, however it's shifted" {
  var rng = random.new(1), singer = Singer(edit rng)
  waves = Waves()
  for scale in Scale.all {
    for shift in 0..=3 {
      if not allows_shift(scale, shift) { continue }
      for pitch in [scale.pitch(-shift) - 12, scale.pitch(8 + shift) + 12] {
        singer.sing(Tone { pitch, syllable: :ia, starts_note: true }, 0.1)
        expect loudness(listen(edit singer, waves, 8000)) > 0.05
      }
    }
  }
}
