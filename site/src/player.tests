import codec
import sha256
import ./helpers { tune_of }
import ./playhead { Plan, Tempo }
import ./round { Choir, ChoirCount, Round }
import ./songbook { Song }
import ./sound_helpers { both_ears, has_pitch, listen, loudness, power, strength_of_pitch }
import ./synth { without_echo }
import ./vowels { samples_in }

const stair_pitches = [44, 46, 48, 51, 53, 56]

fn solo(line: Str, tempo: Tempo) -> Plan {
  Plan { round: Round(tune_of(line, scale: :open)), choirs: 1, tempo }
}

fn stair(tempo: Tempo) -> Plan { solo("345678----------345678", tempo) }

fn opening_tune() -> Plan {
  Plan { round: Round(Song.evensong.tune()), choirs: 8, tempo: 75 }
}

fn start(plan: Plan) -> Player {
  var player = Player()
  expect player.obey(:sing(Playhead(plan))) is none
  player
}

// Plays on, and returns each millisecond by which `watch` has changed.
fn changes(edit player: Player, milliseconds: Int, watch: fn(Playhead) -> Int) -> List<Int> {
  var times = List<Int>(), block = [F32(0); 64]
  for time in 1..=milliseconds {
    before = player.playhead.map(watch)
    player.fill(edit block)
    if player.playhead.map(watch) != before { times.push(time) }
  }

  times
}

fn bass(playhead: Playhead) -> Int { playhead.performance.chord()[4]?.pitch else 0 }

test "with no word from the page, each note of the stair begins on time" {
  var player = start(stair(110))
  expect changes(edit player, 2000, bass) == [273, 546, 819, 1091, 1364, 1637]
}

test "with no word from the page, each choir comes in on time" {
  set_time_limit(120s)
  var player = start(opening_tune())
  expect changes(edit player, 30_000, it => it.performance.choirs_singing)
    == [3200, 5600, 8000, 10_400, 15_200, 24_000, 29_600]
}

test "a minute with a stroke each second has 150 half beats, 400 ms apart" {
  set_time_limit(120s)
  var player = start(opening_tune()), tune = Song.evensong.tune(), ticks = List<Int>()
  for second in 0..60 {
    ticks += changes(edit player, 1000, it => it.performance.now).map(time => 1000 * second + time)
    tune.melody.steps[7 * second % 32] = second % 9
    _ = player.obey(:sing(Playhead(Plan { round: Round(tune), choirs: 8, tempo: 75 })))
  }

  expect ticks == List.filled_by(150, tick => 400 * (tick + 1))
}

test "a new line is heard from the next whole beat" {
  let_go = each(4200, 4900)
  var player = start(solo("3".repeat(32), 60))
  _ = listen(edit player, F64(let_go) / 1000.0)
  _ = player.obey(:sing(Playhead(solo("7".repeat(32), 60))))
  expect changes(edit player, 5000 - let_go, bass) == [5000 - let_go]
  expect has_pitch(both_ears(listen(edit player, 0.5)), 53)
}

test "a new tempo holds from the next half beat, and each note of the stair keeps to it" {
  (from, to, given, starts): (Tempo, Tempo, Int, List<Int>) = each(
    (60, 100, 200, [500, 800, 1100, 1400, 1700, 2000]),
    (100, 60, 100, [300, 800, 1300, 1800, 2300, 2800]),
  )
  var player = start(stair(from))
  expect player.playhead.map(bass) == stair_pitches[0] and changes(edit player, given, bass) == []
  _ = player.obey(:sing(Playhead(stair(to))))
  expect changes(edit player, 3000, bass).map(time => given + time) == starts
}

test "after a stop in the second note, the third isn't heard, and then all six are" {
  var player = start(stair(60))
  singing = both_ears(listen(edit player, 0.8))
  var cut_short = player.obey(:stop) else panic("it had begun")
  _ = listen(edit player, 0.2)
  expect strength_of_pitch(both_ears(listen(edit player, 0.5)), 48)
    < strength_of_pitch(singing, 44) / 10.0
  _ = listen(edit player, 3.0)
  expect loudness(both_ears(listen(edit player, 5.0))) < loudness(singing) / 1000.0

  cut_short.resume(stair(60))
  _ = player.obey(:sing(cut_short))
  for pitch in stair_pitches { expect has_pitch(both_ears(listen(edit player, 0.5)), pitch) }
}

test "a device that wakes late joins in on the beat that the page has got to" {
  var player = start(stair(60)), shown = Playhead(stair(60))
  for _ in 0..samples_in(1.7) { _ = shown.step() }
  expect player.obey(:sing(shown)) is none
  expect has_pitch(both_ears(listen(edit player, 0.5)), 48)
}

// The choirs enter a beat apart, and each sings for one beat a lap, so they're heard one at a time.
// A beat is a second.
fn by_turns(picked: Choir?, choirs: ChoirCount = 8) -> Plan {
  Plan { round: Round(tune_of("55")), choirs, tempo: 60, picked }
}

// Returns each beat of so many laps, without the echo. Each later plan is given during beat 10.
fn hear_laps(laps: Int, plans: [Plan]) -> List<List<F64>> {
  var player = Player { synth: without_echo() }, beats = List<List<F64>>()
  _ = player.obey(:sing(Playhead(plans[0])))
  for beat in 0..16 * laps {
    if beat % 16 == 9 and plans.get(beat / 16 + 1) is some(plan) {
      _ = player.obey(:sing(Playhead(plan)))
    }

    beats.push(listen(edit player, 1.0))
  }

  beats
}

// Two voices in unison swell and fade against each other, so even with no pick, no two choirs have
// quite the same power in a beat. This compares each with itself, once the last has died away.
fn rise(heard: [List<F64>], plain: [List<F64>], lap: Int, choir: Choir) -> F64 {
  beat = 16 * (lap - 1) + choir
  power(heard[beat][16_000..]) / power(plain[beat][16_000..])
}

fn sings_out(heard: [List<F64>], plain: [List<F64>], lap: Int, picked: Choir) -> Bool {
  rises = List.filled_by(8, choir => rise(heard, plain, lap, choir))
  rises[picked] > 2.0 and rises.count(other => (rises[picked] / other).is_near(4.0, 0.01)) == 7
}

test "a pick turns up choir IV, another turns up VI in its place, and unpicking leaves no trace" {
  set_time_limit(120s)
  plain = hear_laps(4, [by_turns(none)])
  heard = hear_laps(4, [by_turns(none), by_turns(3), by_turns(5), by_turns(none)])
  expect heard[..9] == plain[..9]
  expect sings_out(heard, plain, 2, 3) and sings_out(heard, plain, 3, 5)
  expect heard[48..] == plain[48..]
  for beat in 16..24 { expect has_pitch(both_ears(heard[beat]), 60) }
}

test "a choir that's picked before it joins makes no difference until then, and enters louder" {
  (plain, heard) = (hear_laps(1, [by_turns(none)]), hear_laps(1, [by_turns(3)]))
  expect heard[..3] == plain[..3]
  expect power(heard[3]) > 2.0 * power(plain[3])
}

// The note is shorter here, so that choir III has died away. As one of four, IV has 4/7 of the
// power.
test "a picked choir has all of its rise from the moment that it enters" {
  openings = [by_turns(none), by_turns(3)].map(
    plan => power(hear_laps(1, [Plan { ..plan, round: Round(tune_of("5")) }])[3][..640])
  )
  expect (openings[1] / openings[0]).is_near(16.0 / 7.0, 0.01)
}

test "a picked choir sings out only while the slider asks for it" {
  set_time_limit(120s)
  slider: List<ChoirCount> = [4, 4, 8, 8, 5]
  plain = hear_laps(5, slider.map(choirs => by_turns(none, choirs: choirs)))
  heard = hear_laps(5, slider.map(choirs => by_turns(5, choirs: choirs)))
  expect heard[..37] == plain[..37]
  expect sings_out(heard, plain, 4, 5)
  expect heard[64..] == plain[64..]
}

test "the first choir sings out too, unless it's the only one" {
  set_time_limit(120s)
  expect sings_out(
    hear_laps(2, [by_turns(none), by_turns(0)]),
    hear_laps(2, [by_turns(none)]),
    2,
    0,
  )
  expect hear_laps(2, [by_turns(0, choirs: 1)]) == hear_laps(2, [by_turns(none, choirs: 1)])
}

test "a pick is heard from the next whole beat" {
  pressed = each(4.2, 4.9)
  plan = Plan { round: Round(tune_of("3".repeat(32))), choirs: 2, tempo: 60 }
  var player = start(plan)
  _ = listen(edit player, pressed)
  var left_alone = copy player
  _ = player.obey(:sing(Playhead(Plan { ..plan, picked: 1 })))
  expect listen(edit player, 5.0 - pressed) == listen(edit left_alone, 5.0 - pressed)
  expect both_ears(listen(edit player, 0.001)) != both_ears(listen(edit left_alone, 0.001))
}

test "after a pause, the pick is the latest one, from the first note" {
  var player = start(by_turns(0))
  _ = listen(edit player, 2.7)
  var cut_short = player.obey(:stop) else panic("it had begun")
  cut_short.plan = by_turns(2)
  _ = player.obey(:sing(cut_short))
  expect player.playhead?.picked == 2
}

// All forty have joined after 30 seconds. The digest has to be taken again if the singers or the
// hall are meant to sound different.
test "with no choir picked, Evensong has just the sound that's pinned here" {
  set_time_limit(120s)
  var player = start(opening_tune()), bytes = List<u8>()
  for sample in both_ears(listen(edit player, 34.0)) {
    bytes.put_le16(u16.wrap((sample * 16_000.0).round().to_int_clamped()))
  }

  expect codec.hex(sha256.sha256(bytes)[..8]) == "0970dc8fcf3ad8bb"
}
