// A Round counts clashes between choirs. This shows that it thereby has the fewest among the
// pitches that the forty voices are given, which `tone_at` claims are `voice_pitch`.
import ./entrances { Entrance, Tune }
import ./round { Choir, Round }
import ./theory { copies_clash, is_available, is_clash, lap_clashes, voice_pitch }

spec fn voices_clash(
  tune: Tune,
  a: Entrance,
  a_voice: Int,
  b: Entrance,
  b_voice: Int,
  tick: Int,
) -> Bool {
  is_clash(voice_pitch(tune, a, a_voice, tick), voice_pitch(tune, b, b_voice, tick))
}

// How many of the voices that are already singing clash with this new one.
spec fn clashes_of_voice(
  tune: Tune,
  entrance: Entrance,
  voice: Int,
  singing: [Entrance],
  tick: Int,
) -> Int {
  range_list(0, 5 * singing.size)
    .count(other => voices_clash(tune, entrance, voice, singing[other / 5], other, tick))
}

// The same, added up over a lap and over the five voices of the new choir.
spec fn heard_clashes(tune: Tune, entrance: Entrance, singing: [Entrance]) -> Int {
  new_voices = range_list(5 * singing.size, 5 * singing.size + 5)
  range_list(0, 32)
    .sum(tick => new_voices.sum(voice => clashes_of_voice(tune, entrance, voice, singing, tick)))
}

pub proof fn no_other_entrance_would_sound_better(round: Round, choir: Choir, other: Entrance) {
  spec singing = round.entrances[..choir]
  claim if is_available(round.tune.scale, other, singing) {
    heard_clashes(round.tune, round.entrances[choir], singing)
      <= heard_clashes(round.tune, other, singing)
  }

  each_clash_is_heard_25_times(round.tune, round.entrances[choir], singing)
  each_clash_is_heard_25_times(round.tune, other, singing)
}

pub proof fn no_choir_clashes_with_itself(
  tune: Tune,
  entrance: Entrance,
  a: Int,
  b: Int,
  tick: Int,
) {
  claim not voices_clash(tune, entrance, a, entrance, b, tick)
}

proof fn each_clash_is_heard_25_times(tune: Tune, entrance: Entrance, singing: [Entrance]) {
  claim heard_clashes(tune, entrance, singing) == 25 * lap_clashes(tune, entrance, singing)

  prove every tick in 0..32 {
    every voice in 5 * singing.size..5 * singing.size + 5 {
      clashes_of_voice(tune, entrance, voice, singing, tick)
        == 5 * singing.count(other => copies_clash(tune, entrance, other, tick))
    }
  } by {
    each_voice_hears_it_5_times(tune, entrance, voice, singing, tick)
  }
}

proof fn each_voice_hears_it_5_times(
  tune: Tune,
  entrance: Entrance,
  voice: Int,
  singing: [Entrance],
  tick: Int,
) {
  claim clashes_of_voice(tune, entrance, voice, singing, tick)
    == 5 * singing.count(other => copies_clash(tune, entrance, other, tick))

  if singing.last() is some(last) {
    each_voice_hears_it_5_times(tune, entrance, voice, singing[..singing.size - 1], tick)
    prove every other in 5 * singing.size - 5..5 * singing.size {
      voices_clash(tune, entrance, voice, last, other, tick)
        == copies_clash(tune, entrance, last, tick)
    } by {
      // The five differ only by octaves, so they all clash or none does.
      octaves_make_no_difference(tune, entrance, voice, last, other, tick)
    }
  }
}

proof fn octaves_make_no_difference(
  tune: Tune,
  a: Entrance,
  a_voice: Int,
  b: Entrance,
  b_voice: Int,
  tick: Int,
) {
  claim voices_clash(tune, a, a_voice, b, b_voice, tick) == copies_clash(tune, a, b, tick)
}
