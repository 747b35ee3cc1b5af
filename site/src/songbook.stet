// Lines to start from, for someone who'd rather not face a blank ceiling.
import random { Rng }
import ./entrances { Tune }
import ./melody { Melody, Step, ticks_per_lap, top_step }
import ./scale { Scale, home_step }

pub table Song | title: Str       | scale: Scale | spelling: Str {
  evensong     | "Evensong"       | :bright      | "33313344666666--44445577553333--"
  lament       | "Lament"         | :solemn      | "7777765555--555433--00003333----"
  tallis       | "Tallis’s Canon" | :bright      | "33233445366554437645544301235443"
  jacques      | "Frère Jacques"  | :bright      | "334455335566777-787655333300333-"
}

pub fn Song.tune(self) -> Tune {
  Tune { melody: Melody.parse(@spelling) else panic("a misspelled song"), scale: @scale }
}

// Each of these is the lengths of a phrase's notes, and leaves a beat of its half lap for a breath.
const rhythms: List<List<Int>> = [
  [4, 2, 2, 2, 4],
  [3, 1, 2, 2, 6],
  [2, 2, 3, 1, 2, 4],
  [2, 1, 1, 4, 2, 4],
  [4, 3, 1, 1, 1, 4],
]

// Makes up two phrases. It works back from the last note, so that they end at home.
pub fn improvise(seed: Int) -> Melody {
  var rng = random.new(seed), melody = Melody {}
  var step: Step = home_step
  for phrase_start in [ticks_per_lap / 2, 0] {
    rhythm = rhythms[rng.below(rhythms.size)]
    var end = phrase_start + rhythm.sum()
    for ticks in reverse rhythm {
      melody.steps[end - ticks..end].fill(step)
      end -= ticks
      step = wander(edit rng, step)
    }
  }

  melody
}

fn wander(edit rng: Rng, step: Step) -> Step {
  leap = [-2, -2, -1, 1, 2, 2][rng.below(6)]
  if 0 <= step + leap <= top_step { step + leap } else { step - leap }
}
