import ./entrances { Tune }
import ./helpers { tune_of }
import ./performance { Performance }
import ./round { Round }
import ./songbook { Song }
import ./sound_helpers { Ear, both_ears, has_pitch, listen, loudness, one_ear, power }
import ./voices { Tone, silence }

fn solo(voice: Voice, pitch: Int = 60) -> Cue {
  var chord = silence
  chord[voice] = Tone { pitch, syllable: :al, starts_note: true }
  Cue { chord, choirs: 8 }
}

test "each of the forty voices is heard at the pitch that it's given" {
  fresh = Synth()
  for voice in 0..40 {
    var synth = copy fresh
    synth.begin(solo(voice, pitch: 45 + voice))
    expect has_pitch(both_ears(listen(edit synth, 0.5)), 45 + voice)
  }
}

// These are the 39 ms before the first echo, in which a voice swells to 0.375 of its level on
// average. Its power is a fortieth of 0.028, between two ears, which makes a loudness of 0.007.
test "each of the forty voices is heard with a fortieth of the power" {
  fresh = Synth()
  for voice in 0..40 {
    var synth = copy fresh
    expect loudness(listen(edit synth, 0.06)) == 0.0
    synth.begin(solo(voice, pitch: 81))
    expect loudness(listen(edit synth, 0.039)).is_near(0.007, 0.0003)
  }
}

// Returns each tick of the round, until all forty have sung a lap together.
fn hear_round(tune: Tune, picked: Choir? = none) -> List<List<F64>> {
  round = Round(tune)
  var performance = Performance(round), synth = Synth(), ticks = List<List<F64>>(), full_ticks = 0
  while full_ticks < 32 {
    synth.begin(Cue(performance, picked: picked))
    ticks.push(listen(edit synth, 0.3))
    if performance.choirs_singing == 8 { full_ticks += 1 }
    performance.advance(round, 8)
  }

  ticks
}

// The worst case is the last, where all forty hold one note.
test "from five voices to forty, the choir can be heard and doesn't need the limiter" {
  set_time_limit(120s)
  for tick in hear_round(each(Song.evensong.tune(), Song.tallis.tune(), tune_of("5".repeat(32)))) {
    expect 0.04 < loudness(tick) < 0.3
    expect tick.all(sample => sample.abs() < 0.88)
  }
}

test "the third choir is heard on the left, and the seventh on the right" {
  (voice, near, far) = each((14, Ear.left, Ear.right), (34, Ear.right, Ear.left))
  var synth = Synth()
  synth.begin(solo(voice))
  heard = listen(edit synth, 0.1)
  expect loudness(one_ear(heard, near)) > 3.0 * loudness(one_ear(heard, far))
}

test "the hall rings on after the singers stop, and then is quiet" {
  var synth = Synth()
  synth.begin(solo(0))
  singing = loudness(listen(edit synth, 1.0))
  synth.begin(Cue { chord: silence, choirs: 8 })
  _ = listen(edit synth, 0.6)
  expect loudness(listen(edit synth, 0.4)) > singing / 20.0
  _ = listen(edit synth, 3.0)
  expect loudness(listen(edit synth, 0.4)) < singing / 1000.0
}

pub fn without_echo() -> Synth { Synth { ..Synth(), hall: hall.open_air() } }

// The power of one voice of this choir, once it has settled, while all the others rest.
fn power_of(fresh: Synth, choir: Choir, choirs: ChoirCount, picked: Choir?) -> F64 {
  var synth = copy fresh
  synth.begin(Cue { chord: solo(5 * choir + choir % 5, pitch: 81).chord, choirs, picked })
  _ = listen(edit synth, 0.4)
  power(listen(edit synth, 0.1))
}

test "a singer in the picked choir has four times the power of any other, and the total holds" {
  set_time_limit(120s)
  choirs = each(2, 3, 8)
  fresh = without_echo()
  usual = power_of(fresh, 0, choirs, none)
  for picked in 0..choirs {
    powers = List.filled_by(choirs, choir => power_of(fresh, choir, choirs, picked) / usual)
    expect powers[picked] > 1.5 and powers.sum().is_near(F64(choirs), 0.02)
    for choir, other in powers {
      expect choir == picked or (powers[picked] / other).is_near(4.0, 0.02)
    }
  }
}

test "a pick makes no difference to a choir that's alone, or if the picked one hasn't joined" {
  fresh = without_echo()
  for (choirs, picked) in [(1, 0), (1, 1), (3, 3), (4, 5), (7, 7)] {
    expect power_of(fresh, 0, choirs, picked) == power_of(fresh, 0, choirs, none)
  }
}

// A wave that's only turned up or down is a multiple of the plain one, at every sample. A click
// would be a jump in that multiple. The rest is long enough for the singer to die away.
test "a pick only turns a singer's wave up or down, and does so gradually" {
  var plain = without_echo(), turned = without_echo(), gain = 1.0
  note = solo(15).chord
  steps: List<(Chord, Choir?, F64)> = [
    (note, none, 1.0),
    (note, 3, 1.706),
    (note, 5, 0.853),
    (note, 3, 1.706),
    (silence, 3, 1.706),
    (note, 3, 1.706),
    (note, none, 1.0),
  ]
  for (chord, picked, settled) in steps {
    plain.begin(Cue { chord, choirs: 8 })
    turned.begin(Cue { chord, choirs: 8, picked })
    (usual, heard) = (listen(edit plain, 1.0), listen(edit turned, 1.0))
    for i, sample in usual {
      expect (heard[i] == 0.0) == (sample == 0.0)
      if sample == 0.0 { continue }
      expect (heard[i] / sample).is_near(gain, 0.001)
      gain = heard[i] / sample
    }

    expect gain.is_near(settled, 0.001)
  }
}

// The third and seventh choirs are furthest to one side, so they put the most into one ear. When
// all forty hold one note, that brings a peak to the limiter's threshold.
test "with a choir picked, the round seldom needs the limiter" {
  set_time_limit(120s)
  (tune, allowed) = each((Song.evensong.tune(), 0), (tune_of("5".repeat(32)), 1))
  ticks = hear_round(tune, picked: each(0, 2, 6))
  expect ticks.count(tick => tick.any(sample => sample.abs() >= 0.88)) <= allowed
}
