import test_tabs { BrowserTab, becomes_true, css, open_tab }
import ./entrances { Tune }
import ./helpers { tune_of }
import ./sound_helpers { both_ears, has_pitch, loudness, one_ear, strength_at, strength_of_pitch }

test "every voice in a recording sings the whole line, a whole number of times" (
  tune: Tune,
  choirs: ChoirCount,
) {
  chords = score(Round(tune), choirs)
  line_ticks = tune.melody.steps.count(step => step is not none)
  for voice in 0..40 {
    sung = chords.count(chord => chord[voice] is not none)
    if voice >= 5 * choirs or line_ticks == 0 {
      expect sung == 0
    } else {
      expect sung > 0 and sung % line_ticks == 0
    }
  }
}

// The left and right samples by turns, after the header.
fn samples_of(file: [u8]) -> List<F64> {
  file[44..].chunks(2).map(bytes => F64(i16.wrap(bytes.le16(0) else 0)) / 32768.0)
}

// Skips the 60 ms before the first note.
fn singing_in(file: [u8]) -> List<F64> { samples_of(file)[2 * 1920..] }

// The last choir joins after 14 ticks, and the first stops after 64.
test "forty voices are recorded loud enough, and without the limiter" {
  set_time_limit(120s)
  samples = singing_in(record(Round(tune_of("5".repeat(32))), 8, 0.3))
  expect samples.all(sample => sample.abs() < 0.88)
  for tick in samples.chunks(2 * 9600).list()[15..64] { expect 0.07 < loudness(tick) < 0.3 }
}

// This listens to the bass, since two voices in unison can cancel each other for a moment. The Open
// mood has no semitones, so one note's echo can't be taken for the next one out of tune.
test "a recording has each note of the line, in its own half beat" {
  file = record(Round(tune_of("345678", scale: :open)), 1, 0.5)
  ticks = both_ears(singing_in(file)).chunks(16_000).list()
  for tick, pitch in [44, 46, 48, 51, 53, 56] {
    expect has_pitch(ticks[tick], pitch)
    expect tick == 0
      or strength_of_pitch(ticks[tick], pitch) > 3.0 * strength_of_pitch(ticks[tick - 1], pitch)
  }
}

fn save(tab: BrowserTab) -> List<u8> {
  tab.click("Save audio")
  expect becomes_true(10s, () => tab.downloads().size == 1)
  tab.downloads()[0].body
}

// The line is a second of G and a second of A, which the tenors sing at 196 and 220 hertz.
test "the saved file has the line, at the chosen mood and tempo" with test_tabs {
  tab = open_tab("/?line=3344----------------------------&mood=solemn&tempo=60")
  tab.type("Choirs", "1")
  file = save(tab)
  expect file.starts_with("RIFF")
    and file[8..].starts_with("WAVEfmt ")
    and file[36..].starts_with("data")
  expect file.size == 44 + 704_000 and file.le32(4) == 704_036 and file.le32(40) == 704_000
  expect file.le16(22) == 2 and file.le32(24) == 32_000
  expect file.le32(16) == 16 and file.le16(20) == 1 and file.le32(28) == 128_000
  expect file.le16(32) == 4 and file.le16(34) == 16

  left = one_ear(samples_of(file), :left)
  (first, second) = (left[16_000..32_000], left[48_000..64_000])
  expect strength_at(first, 196.0) > 3.0 * strength_at(first, 220.0)
  expect strength_at(second, 220.0) > 3.0 * strength_at(second, 196.0)
  expect loudness(left[left.size - 1000..]) < 0.001
}

// The line is one short note, so each choir is heard as a swell, a beat after the last. Only the
// first has joined when the file is saved.
test "the saved file has as many choirs as are wanted, each entering on its beat" with test_tabs {
  set_time_limit(120s)
  choirs = each(3, 8)
  tab = open_tab("/?line=3-------------------------------&tempo=100")
  tab.type("Choirs", "{choirs}")
  tab.click("Sing")
  tab.click("Pause")

  levels = singing_in(save(tab)).chunks(2 * 9600).map(loudness)
  swells = List.filled_by(31, i => i + 1).filter(tick => levels[tick] > 1.2 * levels[tick - 1])
  expect swells == [2, 4, 6, 8, 10, 12, 14][..choirs - 1]
}

test "the saved file has the line as it's now drawn, and not the one that was paused"
    with test_tabs {
  tab = open_tab("/?line=33------------------------------&tempo=60")
  tab.type("Choirs", "1")
  tab.click("Sing")
  tab.click("Pause")
  tab.press_in(css("#ceiling"), "up")
  expect has_pitch(both_ears(singing_in(save(tab)))[..16_000], 70)
}

test "the saved file is the same with a choir picked" with test_tabs {
  set_time_limit(120s)
  (plain, picking) = (open_tab("/"), open_tab("/"))
  picking.click("Choir VI")
  expect save(picking) == save(plain)
}
