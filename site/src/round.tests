import ./helpers { tune_of }

// This model writes out each copy in full, and lists the intervals that don't clash.
fn written_out(tune: Tune, delay: Int, shift: Int) -> List<Int?> {
  pitches = tune.melody.steps.map(step => step.map(it => tune.scale.pitch(it + shift)))
  pitches[32 - 2 * delay..] + pitches[..32 - 2 * delay]
}

fn clashes_between(a: [Int?], b: [Int?]) -> Int {
  var total = 0
  for tick in 0..32 {
    (some(x), some(y)) = (a[tick], b[tick]) else continue
    if not [0, 3, 4, 5, 7, 8, 9].has((x - y).abs() % 12) { total += 1 }
  }

  total
}

test "every choir enters where a plain search would put it" (tune: Tune) {
  round = Round(tune)
  shifts: List<Int> = if tune.scale == :open { [0, -1, 1, -2, 2] } else { [0, -1, 1, -2, 2, -3, 3] }
  var free = List.filled_by(15, i => i + 1)
  var singing: List<List<Int?>> = [written_out(tune, 0, 0)]
  var total = 0
  expect round.total(1) == 0
  for choir in 1..8 {
    var fewest = Int.max_value(), best = (0, 0)
    for delay in free {
      for shift in shifts {
        part = written_out(tune, delay, shift)
        clashes = singing.sum(other => clashes_between(part, other))
        if clashes < fewest { (fewest, best) = (clashes, (delay, shift)) }
      }
    }

    expect (round.entrances[choir].delay, round.entrances[choir].shift) == best
    expect round.clashes(choir) == fewest
    total += fewest
    expect round.total(choir + 1) == total
    free.retain(delay => delay != best.0)
    singing.push(written_out(tune, best.0, best.1))
  }
}

test "with nothing to clash, the choirs follow a beat apart" {
  round = Round(tune_of(each("", "4", "4".repeat(32))))
  expect round.entrances.map(entrance => entrance.delay) == [0, 1, 2, 3, 4, 5, 6, 7]
  expect round.entrances.all(entrance => entrance.shift == 0)
}
