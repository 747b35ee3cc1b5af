import ./helpers { tune_of }
import ./performance { Performance }
import ./round { Round }
import ./songbook { Song }
import ./sound_helpers { both_ears, has_pitch, loudness }
import ./voices { Tone, silence }
import ./vowels { samples_in }

fn listen(edit synth: Synth, seconds: F64) -> List<F64> {
  var block = List.filled(2 * samples_in(seconds), F32(0))
  synth.fill(edit block)
  block.map(sample => F64(sample))
}

fn solo(voice: Voice, pitch: Int = 60) -> Cue {
  var chord = silence
  chord[voice] = Tone { pitch, syllable: :al, starts_note: true }
  Cue { chord, choirs: 8 }
}

test "each of the forty voices is heard at the pitch that it's given" {
  fresh = Synth()
  for voice in 0..40 {
    var synth = copy fresh
    synth.begin(solo(voice, pitch: 45 + voice))
    expect has_pitch(both_ears(listen(edit synth, 0.5)), 45 + voice)
  }
}

// These are the 39 ms before the first echo, in which a voice swells to 0.375 of its level on
// average. Its power is a fortieth of 0.028, between two ears, which makes a loudness of 0.007.
test "each of the forty voices is heard with a fortieth of the power" {
  fresh = Synth()
  for voice in 0..40 {
    var synth = copy fresh
    expect loudness(listen(edit synth, 0.06)) == 0.0
    synth.begin(solo(voice, pitch: 81))
    expect loudness(listen(edit synth, 0.039)).is_near(0.007, 0.0003)
  }
}

// The worst case is the last, where all forty hold one note.
test "from five voices to forty, the choir can be heard and doesn't need the limiter" {
  set_time_limit(120s)
  round = Round(each(Song.evensong.tune(), Song.tallis.tune(), tune_of("5".repeat(32))))
  var performance = Performance(round), synth = Synth(), full_ticks = 0
  while full_ticks < 32 {
    synth.begin(Cue(performance))

    heard = listen(edit synth, 0.3)
    expect 0.04 < loudness(heard) < 0.3
    expect heard.all(sample => sample.abs() < 0.88)
    if performance.choirs_singing == 8 { full_ticks += 1 }
    performance.advance(round, 8)
  }
}

test "the third choir is heard on the left, and the seventh on the right" {
  (voice, side) = each((14, 0), (34, 1))
  var synth = Synth()
  synth.begin(solo(voice))
  frames = listen(edit synth, 0.1).chunks(2).map(frame => (frame[side], frame[1 - side]))
  expect loudness(frames.map(frame => frame.0)) > 3.0 * loudness(frames.map(frame => frame.1))
}

test "the hall rings on after the singers stop, and then is quiet" {
  var synth = Synth()
  synth.begin(solo(0))
  singing = loudness(listen(edit synth, 1.0))
  synth.begin(Cue { chord: silence, choirs: 8 })
  _ = listen(edit synth, 0.6)
  expect loudness(listen(edit synth, 0.4)) > singing / 20.0
  _ = listen(edit synth, 3.0)
  expect loudness(listen(edit synth, 0.4)) < singing / 1000.0
}
