// The tune that's being worked on, and the ways to change it.
import extra/undo { History }
import ./entrances { Tune }
import ./geometry { Point }
import ./melody { Melody, Place, Step }
import ./round { Round }
import ./scale { Scale }
import ./songbook { Song }
import ./stroke { Stroke, Tool }

pub var tune = Song.evensong.tune()
pub live round = Round(@tune)

pub var tool = Tool.pen

// A stroke doesn't change the tune until it's finished, so the choirs never sing half a line.
pub var stroke: Stroke? = none

var history = History<Tune>.new()
pub live can_undo = @history.can_undo()
pub live can_redo = @history.can_redo()

pub fn choose_tool(chosen: Tool) { @tool = chosen }

// The tune that the page opens with isn't a change to undo.
pub fn start_with(first: Tune) { @tune = first }

// A stroke that's under way is finished first, so that the change can't lose it.
fn change(make_change: fn(edit Tune)) {
  finish_stroke()
  @history.change(edit @tune, make_change)
}

pub fn set_tune(next: Tune) { change((edit it) => it = copy next) }
pub fn set_melody(melody: Melody) { change((edit it) => it.melody = copy melody) }
pub fn set_scale(scale: Scale) { change((edit it) => it.scale = scale) }
pub fn set_step(place: Place, step: Step?) { change((edit it) => it.melody.steps[place] = step) }

pub fn begin_stroke(point: Point) { @stroke = Stroke(@tune.melody, @tool, point) }

pub fn continue_stroke(point: Point) {
  if edit @stroke is some(stroke) { stroke.move_to(point) }
}

pub fn finish_stroke() {
  finished = @stroke.take() else return
  @history.change(edit @tune, (edit it) => it.melody = copy finished.melody)
}

pub fn cancel_stroke() { @stroke = none }

pub fn undo_change() {
  cancel_stroke()
  @history.undo(edit @tune)
}

pub fn redo_change() {
  finish_stroke()
  @history.redo(edit @tune)
}
