// The choir that the listener has picked out.
import ./round { Choir }
import ./studio

pub var picked: Choir? = none

pub fn toggle(chosen: Choir) {
  @picked = if @picked == chosen { none } else { chosen }
}

task unpick_when_blank {
  run while studio.is_blank

  @picked = none
}
