// Mends a line that clashes, by moving its notes a step at most.
import ./entrances { Tune }
import ./melody { Melody, Place, Step, ticks_per_lap }
import ./round { ChoirCount, Round }
import ./sketch { Sketch }
import ./theory { carries_on, is_slope, is_still_my_line, rise, stays_close, still_slopes }

// The total that the page shows for this line, in the sketch's mood.
fn total_of(sketch: Sketch, melody: Melody, choirs: ChoirCount) -> Int {
  Round(Tune { ..sketch.tune, melody }).total(choirs)
}

// Makes the allowed move that lowers the total most, until none lowers it.
pub fn sweeten(sketch: Sketch, choirs: ChoirCount) -> Melody {
  // Either the total is lower, or the line is untouched.
  claim result == sketch.tune.melody
    or Round(Tune { melody: result, scale: sketch.tune.scale }).total(choirs)
      < Round(sketch.tune).total(choirs)
  claim is_still_my_line(sketch.tune.melody, sketch.kept, result)

  drawn = sketch.tune.melody
  var best = drawn, lowest = total_of(sketch, drawn, choirs)
  loop {
    invariant lowest == total_of(sketch, best, choirs)
    invariant is_still_my_line(drawn, sketch.kept, best)

    before = lowest
    for melody in moves_from(sketch, best) {
      total = total_of(sketch, melody, choirs)
      if total < lowest { (best, lowest) = (melody, total) }
    }

    if lowest == before { return best }
  }
}

// The lines that are one allowed move from `current`, with the earlier note first and then the
// lower height. The notes are the sketch's own, so two that have merged can still part.
fn moves_from(sketch: Sketch, current: Melody) -> List<Melody> {
  proved require stays_close(sketch.tune.melody, sketch.kept, current)

  claim every moved in result { is_still_my_line(sketch.tune.melody, sketch.kept, moved) }

  drawn = sketch.tune.melody
  var moves = List<Melody>()
  for note in drawn.notes() {
    if sketch.keeps_any_of(note) { continue }

    for height in note.step - 1..=note.step + 1 {
      step = Step.of(height) else continue
      if current.steps[note.start] == step { continue }

      var moved = current
      moved.steps[note.start..note.start + note.ticks].fill(step)
      if keeps_slopes(drawn, moved, :up) and keeps_slopes(drawn, moved, :down) { moves.push(moved) }
    }
  }

  moves
}

table Direction | sign: Int {
  up            | 1
  down          | -1
}

// Whether the next half beat is level with this one, or is further in this direction.
fn goes_on(melody: Melody, direction: Direction, place: Place) -> Bool {
  claim result == carries_on(melody, direction.sign, place)

  if place + 1 == ticks_per_lap { return false }
  (some(here), some(next)) = (melody.steps[place], melody.steps[place + 1]) else return false
  direction.sign * (next - here) >= 0
}

// Whether each slope that `drawn` has in this direction neither turns back in `moved`, nor is flat.
fn keeps_slopes(drawn: Melody, moved: Melody, direction: Direction) -> Bool {
  claim if result { still_slopes(drawn, moved, direction.sign) }

  spec sign = direction.sign
  var start = 0
  for place in 0..ticks_per_lap {
    invariant 0 <= start <= place and not carries_on(drawn, sign, start - 1)
    invariant every it in start..place { carries_on(drawn, sign, it) }
    invariant start == place or (rise(moved, start, place) is some(steps) and sign * steps >= 0)
    invariant every it in 0..place {
      if carries_on(drawn, sign, it) { carries_on(moved, sign, it) }
    }

    invariant every to in 0..place {
      every from in 0..to {
        if is_slope(drawn, sign, from, to) {
          rise(moved, from, to) is some(steps) and sign * steps > 0
        }
      }
    }

    if goes_on(drawn, direction, place) {
      if not goes_on(moved, direction, place) { return false }
    } else {
      was_slope = drawn.steps[start] != drawn.steps[place]
      if was_slope and moved.steps[start] == moved.steps[place] { return false }
      start = place + 1
    }
  }

  true
}
