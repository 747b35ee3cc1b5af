// Which choir is picked, and whose choice of entrance the page is explaining.
import ./conductor
import ./entrances { Entrance }
import ./round { Choir }
import ./studio

// The choir that the listener has picked out, and the square of its ranking that they're pointing
// at.
pub var picked: Choir? = none
var pointed: Entrance? = none

// The first choir had no entrance to choose, so there's nothing to explain when it's picked.
live chooser: Choir? = if @picked == 0 { none } else { @picked }

// Until one is picked, it's the choir that's about to enter, or else the last that did.
pub live choir: Choir = @chooser else upcoming_choir()
pub live ranking = studio.round.ranking(@choir)
pub live pointed_trial = @ranking.first_where(trial => trial.entrance == @pointed)

// The entrance whose clashes are marked on the dome.
pub live marked: Entrance? = if @pointed_trial is some(trial) {
  trial.entrance
} else {
  @chooser.map(it => studio.round.entrances[it])
}

fn upcoming_choir() -> Choir {
  max(1, min(conductor.performance?.choirs_singing else 1, conductor.choirs_wanted - 1))
}

pub fn toggle(chosen: Choir) {
  @picked = if @picked == chosen { none } else { chosen }
}

pub fn point_at(entrance: Entrance?) { @pointed = entrance }

task forget_when_cleared {
  run while studio.tune.melody.is_silent()

  (@picked, @pointed) = (none, none)
}
