import ./helpers { tune_of }
import ./vowels { samples_in }

fn playhead_at(tempo: Tempo) -> Playhead {
  Playhead(Plan { round: Round(tune_of("3")), choirs: 1, tempo })
}

fn count_tick(edit playhead: Playhead) -> Int {
  var samples = 1
  while not playhead.step() { samples += 1 }
  samples
}

test "at every tempo, each tick begins within a sample of when it's due" {
  for tempo in slowest..=fastest {
    var playhead = playhead_at(tempo), samples = 0
    for tick in 1..=10 {
      samples += count_tick(edit playhead)
      expect F64(samples).is_near(32_000.0 * F64(tick) * 30.0 / F64(tempo), 1.0)
    }
  }
}

test "a new tempo holds from the next tick" {
  var playhead = playhead_at(60)
  playhead.plan.tempo = 100
  expect playhead.tick_length() == 500ms
  expect count_tick(edit playhead) == 16_000
  expect playhead.tick_length() == 300ms
  expect count_tick(edit playhead) == 9600
}

test "it knows how long it is to the next tick" (tempo: Tempo, samples: u16) {
  var playhead = playhead_at(tempo)
  for _ in 0..samples { _ = playhead.step() }
  promised = samples_in(playhead.time_to_next_tick().float_seconds())
  expect count_tick(edit playhead) == promised
}
