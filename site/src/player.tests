import ./helpers { tune_of }
import ./playhead { Plan, Tempo }
import ./round { Round }
import ./songbook { Song }
import ./sound_helpers { both_ears, has_pitch, loudness, strength_of_pitch }
import ./vowels { samples_in }

const stair_pitches = [44, 46, 48, 51, 53, 56]

fn solo(line: Str, tempo: Tempo) -> Plan {
  Plan { round: Round(tune_of(line, scale: :open)), choirs: 1, tempo }
}

fn stair(tempo: Tempo) -> Plan { solo("345678----------345678", tempo) }

fn opening_tune() -> Plan {
  Plan { round: Round(Song.evensong.tune()), choirs: 8, tempo: 75 }
}

fn start(plan: Plan) -> Player {
  var player = Player()
  expect player.obey(:sing(Playhead(plan))) is none
  player
}

fn listen(edit player: Player, seconds: F64) -> List<F64> {
  var block = List.filled(2 * samples_in(seconds), F32(0))
  player.fill(edit block)
  both_ears(block.map(sample => F64(sample)))
}

// Plays on, and returns each millisecond by which `watch` has changed.
fn changes(edit player: Player, milliseconds: Int, watch: fn(Playhead) -> Int) -> List<Int> {
  var times = List<Int>(), block = [F32(0); 64]
  for time in 1..=milliseconds {
    before = player.playhead.map(watch)
    player.fill(edit block)
    if player.playhead.map(watch) != before { times.push(time) }
  }

  times
}

fn bass(playhead: Playhead) -> Int { playhead.performance.chord()[4]?.pitch else 0 }

test "with no word from the page, each note of the stair begins on time" {
  var player = start(stair(110))
  expect changes(edit player, 2000, bass) == [273, 546, 819, 1091, 1364, 1637]
}

test "with no word from the page, each choir comes in on time" {
  set_time_limit(120s)
  var player = start(opening_tune())
  expect changes(edit player, 30_000, it => it.performance.choirs_singing)
    == [3200, 5600, 8000, 10_400, 15_200, 24_000, 29_600]
}

test "a minute with a stroke each second has 150 half beats, 400 ms apart" {
  set_time_limit(120s)
  var player = start(opening_tune()), tune = Song.evensong.tune(), ticks = List<Int>()
  for second in 0..60 {
    ticks += changes(edit player, 1000, it => it.performance.now).map(time => 1000 * second + time)
    tune.melody.steps[7 * second % 32] = second % 9
    _ = player.obey(:sing(Playhead(Plan { round: Round(tune), choirs: 8, tempo: 75 })))
  }

  expect ticks == List.filled_by(150, tick => 400 * (tick + 1))
}

test "a new line is heard from the next whole beat" {
  let_go = each(4200, 4900)
  var player = start(solo("3".repeat(32), 60))
  _ = listen(edit player, F64(let_go) / 1000.0)
  _ = player.obey(:sing(Playhead(solo("7".repeat(32), 60))))
  expect changes(edit player, 5000 - let_go, bass) == [5000 - let_go]
  expect has_pitch(listen(edit player, 0.5), 53)
}

test "after a stop in the second note, the third isn't heard, and then all six are" {
  var player = start(stair(60))
  singing = listen(edit player, 0.8)
  var cut_short = player.obey(:stop) else panic("it had begun")
  _ = listen(edit player, 0.2)
  expect strength_of_pitch(listen(edit player, 0.5), 48) < strength_of_pitch(singing, 44) / 10.0
  _ = listen(edit player, 3.0)
  expect loudness(listen(edit player, 5.0)) < loudness(singing) / 1000.0

  cut_short.resume(stair(60))
  _ = player.obey(:sing(cut_short))
  for pitch in stair_pitches { expect has_pitch(listen(edit player, 0.5), pitch) }
}

test "a device that wakes late joins in on the beat that the page has got to" {
  var player = start(stair(60)), shown = Playhead(stair(60))
  for _ in 0..samples_in(1.7) { _ = shown.step() }
  expect player.obey(:sing(shown)) is none
  expect has_pitch(listen(edit player, 0.5), 48)
}
