// Whose choice of entrance the page is explaining.
import ./conductor
import ./entrances { Entrance }
import ./pick
import ./round { Choir }
import ./studio

// The square of the ranking that the listener is pointing at.
var pointed: Entrance? = none

// A finger can't hover, so a square that it has tapped stays shown after it lifts.
pub var is_tapped = false

// The first choir had no entrance to choose, so there's nothing to explain when it's picked.
live chooser: Choir? = if pick.picked == 0 { none } else { pick.picked }

// Until one is picked, it's the choir that's about to enter, or else the last that did.
pub live choir: Choir = @chooser else upcoming_choir()
pub live ranking = studio.round.ranking(@choir)
pub live pointed_trial = @ranking.first_where(trial => trial.entrance == @pointed)

// The entrance whose clashes are marked on the dome.
pub live marked: Entrance? = if @pointed_trial is some(trial) {
  trial.entrance
} else {
  @chooser.map(it => studio.round.entrances[it])
}

fn upcoming_choir() -> Choir {
  max(1, min(conductor.performance?.choirs_singing else 1, conductor.choirs_wanted - 1))
}

// The mouse and the keys take over from a tap only by pointing at another square.
pub fn point_at(entrance: Entrance?) {
  if @is_tapped and (entrance is none or entrance == @pointed) { return }
  (@pointed, @is_tapped) = (entrance, false)
}

pub fn tap(entrance: Entrance) {
  if @is_tapped and entrance == @pointed {
    forget_tap()
  } else {
    (@pointed, @is_tapped) = (entrance, true)
  }
}

pub fn forget_tap() {
  if @is_tapped { (@pointed, @is_tapped) = (none, false) }
}

task forget_tap_when_map_turns {
  restart on @choir, studio.tune

  forget_tap()
}

task forget_when_blank {
  run while studio.is_blank

  @pointed = none
}
