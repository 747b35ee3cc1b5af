// The tune that's being worked on, and the ways to change it.
import extra/undo { History }
import ./entrances { Tune }
import ./geometry { Point }
import ./melody { Melody }
import ./round { Round }
import ./scale { Scale }
import ./songbook { Song }
import ./stroke { Stroke, Tool }

pub var tune = Song.evensong.tune()
pub live round = Round(@tune)

pub var tool = Tool.pen

// A stroke doesn't change the tune until it's finished, so the choirs never sing half a line.
pub var stroke: Stroke? = none

var history = History<Tune>.new()
pub live can_undo = @history.can_undo()
pub live can_redo = @history.can_redo()

pub fn choose_tool(chosen: Tool) { @tool = chosen }

// The tune that the page opens with isn't a change to undo.
pub fn start_with(first: Tune) { @tune = first }

pub fn set_tune(next: Tune) {
  cancel_stroke()
  if next != @tune { @history.record(replace(edit @tune, next)) }
}

pub fn set_melody(melody: Melody) { set_tune(Tune { ..@tune, melody }) }
pub fn set_scale(scale: Scale) { set_tune(Tune { ..@tune, scale }) }

pub fn begin_stroke(point: Point) { @stroke = Stroke(@tune.melody, @tool, point) }

pub fn continue_stroke(point: Point) {
  if edit @stroke is some(stroke) { stroke.move_to(point) }
}

pub fn finish_stroke() {
  if @stroke.take() is some(finished) { set_melody(finished.melody) }
}

pub fn cancel_stroke() { @stroke = none }

pub fn undo_change() {
  cancel_stroke()
  @history.undo(edit @tune)
}

pub fn redo_change() {
  cancel_stroke()
  @history.redo(edit @tune)
}
