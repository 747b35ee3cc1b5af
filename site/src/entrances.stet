// Tries every way that a new choir could come in, and ranks them by how much they clash.
import ./melody { Melody, Place, beats_per_lap, place_of, ticks_per_beat, ticks_per_lap, top_step }
import ./scale { Scale, is_clash }
import ./theory { lap_clashes }

// How far a choir is behind the first. It counts beats, so an entrance can't fall between two.
pub type Delay = Int where 0 <= it < beats_per_lap

pub const widest_shift = 3

// How many steps of the scale a choir is above the first.
pub type Shift = Int where -widest_shift <= it <= widest_shift

pub data Entrance { delay: Delay, shift: Shift }
pub data Tune { melody: Melody, scale: Scale }
pub data Trial { entrance: Entrance, clashes: Int }

fn all_entrances() -> List<Entrance> {
  claim every entrance: Entrance { result.has(entrance) }

  var entrances = List<Entrance>()
  for delay in 0..beats_per_lap {
    for shift in -widest_shift..widest_shift + 1 { entrances.push(Entrance { delay, shift }) }
  }

  entrances
}

// A shift of over half an octave would only repeat a smaller one, in the next octave.
pub fn allows_shift(scale: Scale, shift: Shift) -> Bool {
  2 * shift.abs() < scale.steps_per_octave()
}

// Each choir has a beat to itself.
pub fn Tune.is_available(self, entrance: Entrance, singing: [Entrance]) -> Bool {
  claim result == theory.is_available(@scale, entrance, singing)

  allows_shift(@scale, entrance.shift) and singing.all(other => other.delay != entrance.delay)
}

// The step that a choir sings at this tick, or none during a rest.
pub fn Tune.step_at(self, entrance: Entrance, tick: Int) -> Int? {
  claim result == theory.copy_step(self, entrance, tick)

  step = try @melody.steps[place_of(tick - entrance.delay * ticks_per_beat)]
  step + entrance.shift
}

pub fn Tune.clash_at(self, a: Entrance, b: Entrance, tick: Int) -> Bool {
  claim result == theory.copies_clash(self, a, b, tick)

  step_a = @step_at(a, tick) else return false
  step_b = @step_at(b, tick) else return false
  is_clash(@scale.pitch(step_a), @scale.pitch(step_b))
}

pub fn Tune.count_clashes(self, entrance: Entrance, singing: [Entrance]) -> Int {
  claim result == lap_clashes(self, entrance, singing)

  var total = 0
  for tick in 0..ticks_per_lap {
    total += singing.count(other => @clash_at(entrance, other, tick))
  }

  total
}

// A shifted copy can reach this many steps. Row 0 is `widest_shift` below the lowest ring.
const reach = top_step + 1 + 2 * widest_shift

// For each tick and each step within reach, how many choirs a note there would clash with.
type Chart = [[Size; reach]; ticks_per_lap]

spec fn meets(tune: Tune, other: Entrance, tick: Int, row: Int) -> Bool {
  theory.is_clash(
    theory.pitch(tune.scale, row - widest_shift),
    theory.copy_pitch(tune, other, tick),
  )
}

spec fn clashes_at(tune: Tune, singing: [Entrance], tick: Int, row: Int) -> Int {
  singing.count(other => meets(tune, other, tick, row))
}

spec fn is_chart_of(tune: Tune, singing: [Entrance], chart: Chart) -> Bool {
  every tick in 0..ticks_per_lap {
    every row in 0..reach { chart[tick][row] == clashes_at(tune, singing, tick, row) }
  }
}

// Sweeten arranges over a thousand rounds at a press, so this is worked out once for all entrances.
fn Tune.chart(self, singing: [Entrance]) -> Chart {
  claim is_chart_of(self, singing, result)

  pitches = List.filled_by(reach, row => @scale.pitch(row - widest_shift))
  var chart: Chart = [[0; reach]; ticks_per_lap]
  for tick in 0..ticks_per_lap {
    invariant every done in 0..tick {
      every row in 0..reach { chart[done][row] == clashes_at(self, singing, done, row) }
    }

    chart[tick] = @chart_tick(singing, tick, pitches)
  }

  chart
}

fn Tune.chart_tick(self, singing: [Entrance], tick: Place, pitches: [Int]) -> [Size; reach] {
  proved require pitches.size == reach
  proved require every row in 0..reach { pitches[row] == theory.pitch(@scale, row - widest_shift) }

  claim never panics
  claim every row in 0..reach { result[row] == clashes_at(self, singing, tick, row) }

  var counts: [Size; reach] = [0; reach]
  for at, other in singing {
    invariant every row in 0..reach { counts[row] == clashes_at(self, singing[..at], tick, row) }

    step = @step_at(other, tick) else continue
    for row in 0..reach {
      invariant every it in 0..reach {
        counts[it]
          == clashes_at(self, singing[..at], tick, it)
            + Int(it < row and meets(self, other, tick, it))
      }

      if is_clash(pitches[row], pitches[step + widest_shift]) { counts[row] += 1 }
    }
  }

  counts
}

spec fn charted(tune: Tune, entrance: Entrance, chart: Chart, tick: Int) -> Int {
  step = theory.copy_step(tune, entrance, tick) else return 0
  chart[tick][step + widest_shift]
}

fn Tune.look_up_clashes(self, entrance: Entrance, chart: Chart) -> Int {
  claim never panics
  claim result == range_list(0, 32).sum(tick => charted(self, entrance, chart, tick))

  var total = 0
  for tick in 0..ticks_per_lap {
    // Each count is a Size, which is at most 2^56, so a lap of them can't overflow.
    invariant 0 <= total <= tick * (1 << 56)

    if @step_at(entrance, tick) is some(step) { total += chart[tick][step + widest_shift] }
  }

  total
}

proof fn chart_agrees(tune: Tune, entrance: Entrance, singing: [Entrance], chart: Chart) {
  require is_chart_of(tune, singing, chart)

  claim tune.look_up_clashes(entrance, chart) == lap_clashes(tune, entrance, singing)
}

// Lists the available entrances, with the fewest clashes first. A tie goes to the shorter delay,
// then to the smaller shift, and then to the lower one.
pub fn Tune.rank_entrances(self, singing: [Entrance]) -> List<Trial> {
  claim every trial in result {
    @is_available(trial.entrance, singing)
      and trial.clashes == lap_clashes(self, trial.entrance, singing)
  }

  claim every entrance: Entrance {
    if @is_available(entrance, singing) {
      any trial in result { trial.entrance == entrance }
    }
  }

  claim every later in 0..result.size {
    every earlier in 0..later { result[earlier].clashes <= result[later].clashes }
  }

  var trials = List<Trial>()
  entrances = all_entrances()
  chart = @chart(singing)
  for at, entrance in entrances {
    invariant every tried in entrances[..at] {
      if @is_available(tried, singing) {
        any trial in trials { trial.entrance == tried }
      }
    }

    if @is_available(entrance, singing) {
      proof chart_agrees(self, entrance, singing, chart)
      trials.push(Trial { entrance, clashes: @look_up_clashes(entrance, chart) })
    }
  }

  trials.sort_by(trial => (trial.clashes, trial.entrance.delay, trial.entrance.shift.abs()))
  trials
}
