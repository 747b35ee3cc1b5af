// Mends a line that clashes, by moving its notes a step at most.
import ./entrances { Tune }
import ./melody { Melody, Step, ticks_per_lap }
import ./performance { ChoirCount }
import ./round { Round }
import ./sketch { Sketch }

// Makes the allowed move that lowers the total most, until none lowers it.
pub fn sweeten(sketch: Sketch, choirs: ChoirCount) -> Melody {
  var best = sketch.tune.melody, lowest = Round(sketch.tune).total(choirs)
  loop {
    before = lowest
    for melody in moves_from(sketch, best) {
      total = Round(Tune { ..sketch.tune, melody }).total(choirs)
      if total < lowest { (best, lowest) = (melody, total) }
    }

    if lowest == before { return best }
  }
}

// The lines that are one allowed move from `current`, with the earlier note first and then the
// lower height. The notes are the sketch's own, so two that have merged can still part.
fn moves_from(sketch: Sketch, current: Melody) -> List<Melody> {
  drawn = sketch.tune.melody
  var moves = List<Melody>()
  for note in drawn.notes() {
    if sketch.keeps_any_of(note) { continue }

    for height in note.step - 1..=note.step + 1 {
      step = Step.of(height) else continue
      if current.steps[note.start] == step { continue }

      var moved = current
      moved.steps[note.start..note.start + note.ticks].fill(step)
      if keeps_slopes(drawn, moved, :up) and keeps_slopes(drawn, moved, :down) { moves.push(moved) }
    }
  }

  moves
}

type Direction = up | down

// How many steps the line goes in this direction between two places, unless either is a rest.
fn travel(melody: Melody, direction: Direction, from: Int, to: Int) -> Int? {
  rise = (try try melody.steps.get(to)) - (try try melody.steps.get(from))
  if direction == :up { rise } else { -rise }
}

// Whether each slope that `drawn` has in this direction neither turns back in `moved`, nor is flat.
fn keeps_slopes(drawn: Melody, moved: Melody, direction: Direction) -> Bool {
  var start = 0
  for place in 0..ticks_per_lap {
    if travel(drawn, direction, place, place + 1) is some(steps) and steps >= 0 {
      if travel(moved, direction, place, place + 1) is some(now) and now < 0 { return false }
    } else {
      was_slope = drawn.steps[start] != drawn.steps[place]
      if was_slope and moved.steps[start] == moved.steps[place] { return false }
      start = place + 1
    }
  }

  true
}
