// Tries every way that a new choir could come in, and ranks them by how much they clash.
import ./melody { Melody, beats_per_lap, place_of, ticks_per_beat, ticks_per_lap, top_step }
import ./scale { Scale, is_clash }
import ./theory { lap_clashes }

// How far a choir is behind the first. It counts beats, so an entrance can't fall between two.
pub type Delay = Int where 0 <= it < beats_per_lap

pub const widest_shift = 3

// How many steps of the scale a choir is above the first.
pub type Shift = Int where -widest_shift <= it <= widest_shift

pub data Entrance { delay: Delay, shift: Shift }
pub data Tune { melody: Melody, scale: Scale }
pub data Trial { entrance: Entrance, clashes: Int }

fn all_entrances() -> List<Entrance> {
  claim every entrance: Entrance { result.has(entrance) }

  var entrances = List<Entrance>()
  for delay in 0..beats_per_lap {
    for shift in -widest_shift..widest_shift + 1 { entrances.push(Entrance { delay, shift }) }
  }

  entrances
}

// A shift of over half an octave would only repeat a smaller one, in the next octave.
pub fn allows_shift(scale: Scale, shift: Shift) -> Bool {
  2 * shift.abs() < scale.steps_per_octave()
}

// Each choir has a beat to itself.
pub fn Tune.is_available(self, entrance: Entrance, singing: [Entrance]) -> Bool {
  claim result == theory.is_available(@scale, entrance, singing)

  allows_shift(@scale, entrance.shift) and singing.all(other => other.delay != entrance.delay)
}

// The step that a choir sings at this tick, or none during a rest.
pub fn Tune.step_at(self, entrance: Entrance, tick: Int) -> Int? {
  claim result == theory.copy_step(self, entrance, tick)

  step = try @melody.steps[place_of(tick - entrance.delay * ticks_per_beat)]
  step + entrance.shift
}

pub fn Tune.clash_at(self, a: Entrance, b: Entrance, tick: Int) -> Bool {
  claim result == theory.copies_clash(self, a, b, tick)

  step_a = @step_at(a, tick) else return false
  step_b = @step_at(b, tick) else return false
  is_clash(@scale.pitch(step_a), @scale.pitch(step_b))
}

pub fn Tune.count_clashes(self, entrance: Entrance, singing: [Entrance]) -> Int {
  claim result == lap_clashes(self, entrance, singing)

  var total = 0
  for tick in 0..ticks_per_lap {
    total += singing.count(other => @clash_at(entrance, other, tick))
  }

  total
}

// A shifted copy can go this many steps, from `widest_shift` below the lowest ring.
const reach = top_step + 1 + 2 * widest_shift

// For each tick and each step within reach, how many choirs a note there would clash with.
type Chart = [[Int; reach]; ticks_per_lap]

// Sweeten arranges over a thousand rounds at a press, so this is worked out once for all entrances.
fn Tune.chart(self, singing: [Entrance]) -> Chart {
  pitches = List.filled_by(reach, row => @scale.pitch(row - widest_shift))
  var chart: Chart = [[0; reach]; ticks_per_lap]
  for other in singing {
    for tick in 0..ticks_per_lap {
      sung = pitches[(@step_at(other, tick) else continue) + widest_shift]
      for row in 0..reach {
        if is_clash(pitches[row], sung) { chart[tick][row] += 1 }
      }
    }
  }

  chart
}

fn Tune.look_up_clashes(self, entrance: Entrance, chart: Chart) -> Int {
  var total = 0
  for tick in 0..ticks_per_lap {
    if @step_at(entrance, tick) is some(step) { total += chart[tick][step + widest_shift] }
  }

  total
}

// Lists the available entrances, with the fewest clashes first. A tie goes to the shorter delay,
// then to the smaller shift, and then to the lower one.
pub fn Tune.rank_entrances(self, singing: [Entrance]) -> List<Trial> {
  claim every trial in result {
    @is_available(trial.entrance, singing)
      and trial.clashes == lap_clashes(self, trial.entrance, singing)
  }

  claim every entrance: Entrance {
    if @is_available(entrance, singing) {
      any trial in result { trial.entrance == entrance }
    }
  }

  claim every later in 0..result.size {
    every earlier in 0..later { result[earlier].clashes <= result[later].clashes }
  }

  var trials = List<Trial>()
  entrances = all_entrances()
  chart = @chart(singing)
  for at, entrance in entrances {
    invariant every tried in entrances[..at] {
      if @is_available(tried, singing) {
        any trial in trials { trial.entrance == tried }
      }
    }

    if @is_available(entrance, singing) {
      trials.push(Trial { entrance, clashes: @look_up_clashes(entrance, chart) })
    }
  }

  trials.sort_by(trial => (trial.clashes, trial.entrance.delay, trial.entrance.shift.abs()))
  trials
}
