import ./helpers { tune_of }

const lead = Entrance { delay: 0, shift: 0 }

test "a copy is late by whole beats, and runs on past the top of the dome" {
  tune = tune_of("0012-8")
  late = Entrance { delay: 15, shift: -2 }
  expect [29, 30, 31, 32, 33, 34, 35].map(tick => tune.step_at(late, tick))
    == [none, -2, -2, -1, 0, none, 6]
}

// The lead sings do, re, mi and fa, for a beat each.
test "clashes are counted by the tick, and rests clash with nothing" {
  tune = tune_of("33445566")

  // Do meets re, re meets mi and mi meets fa.
  expect tune.count_clashes(Entrance { delay: 1, shift: 0 }, [lead]) == 6

  // Do meets mi, and re meets fa.
  expect tune.count_clashes(Entrance { delay: 2, shift: 0 }, [lead]) == 0

  // The ti below meets fa, which is a tritone.
  expect tune.count_clashes(Entrance { delay: 3, shift: -1 }, [lead]) == 2
  expect tune.count_clashes(Entrance { delay: 4, shift: 1 }, [lead]) == 0
}

test "a clash with each of two choirs counts twice" {
  singing = [lead, Entrance { delay: 2, shift: 0 }]
  expect tune_of("33445566").count_clashes(Entrance { delay: 1, shift: 0 }, singing) == 12
}

test "every free beat is tried with every shift that the scale allows" {
  singing = [lead, Entrance { delay: 2, shift: 0 }]
  expect tune_of("0011").rank_entrances(singing).size == 14 * 7
  expect tune_of("0011", scale: :open).rank_entrances(singing).size == 14 * 5
}

test "a tie goes to the shorter delay, the smaller shift and then the lower one" {
  ranking = tune_of("00").rank_entrances([lead])
  expect ranking[..3].map(trial => (trial.entrance.delay, trial.entrance.shift))
    == [(1, 0), (1, -1), (1, 1)]
}

test "the chart gives the same count as comparing each pair of choirs" (
  tune: Tune,
  entrance: Entrance,
  singing: List<Entrance>,
) {
  expect tune.look_up_clashes(entrance, tune.chart(singing))
    == tune.count_clashes(entrance, singing)
}
