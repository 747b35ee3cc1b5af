// Sings the round by itself on the browser's audio thread, so that a busy page can't make it late.
import ./playhead { Playhead }
import ./synth { Cue, Synth }
import ./volume { Stereo, ceiling }

// The sound begins on the beat that `sing` has got to. From then on a player keeps its own place,
// and takes just the plan.
pub type Order = sing(Playhead) | stop

pub type Player { synth: Synth, playhead: Playhead? = none, has_begun: Bool = false }
  // At every sample, the singers aim at just what the performance has for them.
  claim match @playhead {
    some(playhead) => @synth.is_singing(Cue(playhead.performance, picked: playhead.picked))
    none => @synth.is_singing(Cue.rest()) and not @has_begun
  }

pub fn Player.new() -> Player { Player { synth: Synth() } }

// Returns where the sound has got to, or none if it hasn't begun.
pub fn Player.obey(edit self, order: Order) -> Playhead? {
  claim (result is not none) == old @has_begun
  claim (@playhead is none) == (order is :stop)

  // However late an order comes, it can't move the sound, or change the tick that's being sung.
  claim if (result, old @playhead) is (some(heard), some(before)) {
    heard.performance == before.performance
      and heard.progress == before.progress
      and heard.tempo == before.tempo
      and heard.picked == before.picked
  }

  claim if (order, @playhead) is (:sing(given), some(kept)) {
    kept.plan == given.plan
      and @has_begun == old @has_begun
      and if @has_begun { result == kept } else { kept.resumes(given, given.plan) }
  }

  :sing(given) = order else return @stop()
  if @has_begun and edit @playhead is some(playhead) {
    playhead.plan = given.plan
    return playhead
  }

  var first = given
  first.resume(given.plan)
  @synth.begin(Cue(first.performance, picked: first.picked))
  @playhead = first
  none
}

fn Player.stop(edit self) -> Playhead? {
  heard = if @has_begun { @playhead } else { none }
  (@playhead, @has_begun) = (none, false)
  @synth.begin(Cue.rest())
  heard
}

spec fn kept_time(before: Playhead?, after: Playhead?, samples: Int) -> Bool {
  match (before, after) {
    (some(from), some(to)) => to.plan == from.plan
      and if from.tempo == from.plan.tempo {
        to.tempo == from.tempo
          and to.position() == (from.position() + samples * from.tempo) % (16 * 1_920_000)
      }
    (none, none) => true
    else => false
  }
}

fn Player.next_frame(edit self) -> Stereo {
  claim @has_begun == (@playhead is not none) and Playhead.step.calls.size == Int(@has_begun)
  claim result.left.abs() <= ceiling and result.right.abs() <= ceiling

  sound = @synth.next_frame()
  if edit @playhead is some(playhead) {
    @has_begun = true
    if playhead.step() {
      @synth.begin(Cue(playhead.performance, picked: playhead.picked))
    }
  }

  sound
}

// Fills a block of the live sound, with left and right samples by turns. A tick may begin on any
// sample of it, so this can't use `Synth.fill`, which holds one cue and is for the saved file.
pub fn Player.fill(edit self, edit block: [F32]) {
  require block.size % 2 == 0

  // Whatever is sung, and by however many, no sample overloads.
  claim every sample in block { sample.abs() < 1.0 }

  // Only an order starts or stops the round. At a steady tempo, it moves on by just as long as the
  // block lasts, so no tick is late, lost or sung twice.
  claim kept_time(old @playhead, @playhead, block.size / 2)

  for frame in 0..block.size / 2 {
    invariant kept_time(old @playhead, @playhead, frame)

    sound = @next_frame()
    block[2 * frame] = F32(sound.left)
    block[2 * frame + 1] = F32(sound.right)
  }
}
