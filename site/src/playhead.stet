// Keeps a performance in time, by counting samples of its sound.
import ./melody { ticks_per_beat }
import ./performance { Performance }
import ./round { Choir, ChoirCount, Round }
import ./vowels { sample_rate }

pub const slowest = 40
pub const fastest = 110

// In beats a minute.
pub type Tempo = Int where slowest <= it <= fastest

// What the listener has asked to hear.
pub data Plan { round: Round, choirs: ChoirCount, tempo: Tempo, picked: Choir? = none }

// Each sample adds the tempo to a tick's progress, and what's over is carried into the next tick.
// So the beat doesn't drift, though a tick is seldom a whole number of samples.
const whole_tick = 60 * sample_rate / ticks_per_beat

type Progress = Int where 0 <= it < whole_tick

pub type Playhead {
  pub readonly performance: Performance,
  pub readonly progress: Progress,
  // A tick ends at the tempo that it began with.
  pub readonly tempo: Tempo,
  // The choir that's turned up for this beat.
  pub readonly picked: Choir?,
  pub plan: Plan,
}

pub fn Playhead.new(plan: Plan) -> Playhead {
  Playhead {
    performance: Performance(plan.round),
    progress: 0,
    tempo: plan.tempo,
    picked: plan.picked,
    plan,
  }
}

// How far it is around the lap. A minute has 1,920,000 samples, so that's what a beat counts for.
pub spec fn Playhead.position(self) -> Int { 960_000 * @performance.now + @progress }

// Moves on by a sample, and returns whether that begins a tick.
pub fn Playhead.step(edit self) -> Bool {
  claim @position() == (old @position() + old @tempo) % (16 * 1_920_000) and @plan == old @plan
  claim result == (@performance.now != old @performance.now)
  claim @tempo == if result { @plan.tempo } else { old @tempo }

  // The line, the choirs and the pick change on the first sample of a whole beat, and on no other.
  claim if result and @performance.now % 2 == 0 {
    @performance.round == @plan.round
      and @performance.choirs_singing <= @plan.choirs
      and @picked == @plan.picked
  } else {
    @performance.round == old @performance.round
      and @performance.choirs_singing == old @performance.choirs_singing
      and @picked == old @picked
  }

  // The next choir joins on the very sample where its copy of the line begins.
  spec before = old @performance.choirs_singing
  claim min(before, @plan.choirs) <= @performance.choirs_singing <= before + 1
  claim (@performance.choirs_singing > before)
    == (result
      and before < @plan.choirs
      and @performance.now == 2 * @plan.round.entrances[before].delay)

  if @progress + @tempo < whole_tick {
    @progress += @tempo
    return false
  }

  @progress += @tempo - whole_tick
  @tempo = @plan.tempo
  @performance.advance(@plan.round, @plan.choirs)
  if @performance.is_on_beat() { @picked = @plan.picked }
  true
}

// It's at the very start of the beat that was cut short, with whatever has been changed since.
pub spec fn Playhead.resumes(self, paused: Playhead, plan: Plan) -> Bool {
  @position() == paused.position() - paused.position() % 1_920_000
    and @plan == plan
    and @tempo == plan.tempo
    and @picked == plan.picked
    and @performance.round == plan.round
    and @performance.choirs_singing == min(paused.performance.choirs_singing, plan.choirs)
}

pub fn Playhead.resume(edit self, plan: Plan) {
  claim @resumes(old self, plan)

  @performance.resume(plan.round, plan.choirs)
  (@progress, @tempo, @picked, @plan) = (0, plan.tempo, plan.picked, plan)
}

fn Playhead.time_for(self, progress: Int) -> Duration {
  1s * progress.ceil_div(@tempo) / sample_rate
}

pub fn Playhead.tick_length(self) -> Duration { @time_for(whole_tick) }
pub fn Playhead.time_into_tick(self) -> Duration { @time_for(@progress) }
pub fn Playhead.time_to_next_tick(self) -> Duration { @time_for(whole_tick - @progress) }
