// What the map of entrances shows: whose choice it explains, and which of its squares is shown.
import browser
import ./conductor
import ./entrances { Entrance }
import ./geometry { Point }
import ./pick
import ./round { Choir }
import ./studio

// The first choir had no entrance to choose, so there's nothing to explain when it's picked.
live chooser: Choir? = if pick.picked == 0 { none } else { pick.picked }

// Until one is picked, it's the choir that's about to enter, or else the last that did.
pub live choir: Choir = @chooser else upcoming_choir()
pub live ranking = studio.round.ranking(@choir)

fn upcoming_choir() -> Choir {
  max(1, min(conductor.performance?.choirs_singing else 1, conductor.choirs_wanted - 1))
}

// A finger can't hover, so a square that it has tapped stays shown after it lifts.
type ShownSquare = nothing | pointed(Entrance) | tapped(Entrance)

// All that can change which square is shown. A pen counts as a mouse.
pub type Happening =
  | mouse_enters(Entrance)
  | mouse_moves(Entrance)
  | key_reaches(Entrance)
  | mouse_or_focus_leaves
  | tap(Entrance)
  | tap_elsewhere
  | map_turns
  | map_goes

fn ShownSquare.after(self, happening: Happening) -> ShownSquare {
  match (self, happening) {
    (_, :map_goes) => :nothing
    (:tapped(held), :tap(square)) if square == held => :nothing
    (_, :tap(square)) => :tapped(square)
    (:tapped(_), :tap_elsewhere | :map_turns) => :nothing

    // A swipe can bring a square under a resting mouse, so after a tap the mouse has to move.
    (:tapped(held), :mouse_moves(square) | :key_reaches(square)) if square != held =>
      :pointed(square)
    (:tapped(_), _) => self

    (_, :mouse_enters(square) | :key_reaches(square)) => :pointed(square)
    (_, :mouse_or_focus_leaves) => :nothing
    (_, :mouse_moves(_) | :tap_elsewhere | :map_turns) => self
  }
}

var shown = ShownSquare.nothing

pub fn notice(happening: Happening) {
  next = @shown.after(happening)
  if next != @shown { @shown = next }
}

// It's none if the map has turned to a choir that has no such square.
pub live shown_trial = match @shown {
  :pointed(square) | :tapped(square) => @ranking.first_where(trial => trial.entrance == square)
  :nothing => none
}

// The entrance whose clashes are marked on the dome.
pub live marked: Entrance? = if @shown_trial is some(trial) {
  trial.entrance
} else {
  @chooser.map(it => studio.round.entrances[it])
}

task notice_map_turn {
  restart on @choir, studio.tune

  notice(:map_turns)
}

task notice_map_go {
  run while studio.is_blank

  notice(:map_goes)
}

// A finger that lifts within this many pixels of where it came down has tapped.
const tap_reach = 15.0

// Where the latest press began, if it was a finger's and wasn't on a square.
var touched: Point? = none

fn note_press(event: browser.PointerEvent) {
  is_on_square = event.target?.as<Element>()?.closest(".square") is not none
  is_elsewhere = event.pointer_type == "touch" and not is_on_square
  @touched = if is_elsewhere { Point { x: event.client_x, y: event.client_y } } else { none }
}

fn note_release(event: browser.PointerEvent) {
  start = @touched.take() else return
  distance = (event.client_x - start.x).hypot(event.client_y - start.y)
  if distance < tap_reach { notice(:tap_elsewhere) }
}

// A tap may be beside the page, or on a disabled button, which gets no click. The browser cancels a
// swipe that scrolls the page, so that has no release.
task notice_taps_elsewhere {
  run while @shown is :tapped(_)

  window.on_pointerdown(event => note_press(event), capture: true)
  window.on_pointerup(event => note_release(event), capture: true)
  await until false
}
