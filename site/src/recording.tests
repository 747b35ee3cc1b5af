import test_tabs { becomes_true, open_tab }
import ./entrances { Tune }
import ./helpers { tune_of }
import ./sound_helpers { loudness, strength_at }

test "every voice in a recording sings the whole line, a whole number of times" (
  tune: Tune,
  choirs: ChoirCount,
) {
  chords = score(Round(tune), choirs)
  line_ticks = tune.melody.steps.count(step => step is not none)
  for voice in 0..40 {
    sung = chords.count(chord => chord[voice] is not none)
    if voice >= 5 * choirs or line_ticks == 0 {
      expect sung == 0
    } else {
      expect sung > 0 and sung % line_ticks == 0
    }
  }
}

fn samples_of(file: [u8]) -> List<F64> {
  file[44..].chunks(2).map(bytes => F64(i16.wrap(bytes.le16(0) else 0)) / 32768.0)
}

// The last choir joins after 14 ticks, and the first stops after 64.
test "forty voices are recorded loud enough, and without the limiter" {
  set_time_limit(120s)
  samples = samples_of(record(Round(tune_of("5".repeat(32))), 8, 0.3))
  expect samples.all(sample => sample.abs() < 0.88)
  for tick in samples.chunks(2 * 9600).list()[15..64] { expect 0.07 < loudness(tick) < 0.3 }
}

// The line is a second of G and a second of A, which the tenors sing at 196 and 220 hertz.
test "the saved file has the line, at the chosen mood and tempo" with test_tabs {
  tab = open_tab("/?line=3344----------------------------&mood=solemn&tempo=60")
  tab.type("Choirs", "1")
  tab.click("Save audio")
  expect becomes_true(10s, () => tab.downloads().size == 1)

  file = tab.downloads()[0].body
  expect file.starts_with("RIFF")
    and file[8..].starts_with("WAVEfmt ")
    and file[36..].starts_with("data")
  expect file.size == 44 + 704_000 and file.le32(4) == 704_036 and file.le32(40) == 704_000
  expect file.le16(22) == 2 and file.le32(24) == 32_000

  left = file[44..].chunks(4).map(frame => F64(i16.wrap(frame.le16(0) else 0)) / 32768.0)
  (first, second) = (left[16_000..32_000], left[48_000..64_000])
  expect strength_at(first, 196.0) > 3.0 * strength_at(first, 220.0)
  expect strength_at(second, 220.0) > 3.0 * strength_at(second, 196.0)
  expect loudness(left[left.size - 1000..]) < 0.001
}
