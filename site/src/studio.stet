// The tune that's being worked on, and the ways to change it.
import extra/undo { History }
import ./easel { Easel }
import ./entrances { Tune }
import ./geometry { Point }
import ./melody { Melody, Place, Step }
import ./round { Round }
import ./scale { Scale }
import ./sketch { Sketch }
import ./songbook { Song }
import ./stroke { Stroke, Tool }

var easel = Easel(Sketch(Song.evensong.tune()))
pub live sketch = @easel.sketch
pub live tune = @sketch.tune
pub live is_blank = @tune.melody.is_blank()
pub live round = Round(@tune)

pub live tool = @easel.tool

// A stroke doesn't change the tune until it's finished, so the choirs never sing half a line.
pub var stroke: Stroke? = none

// The sketch as it will be if the stroke ends here.
pub live preview = {
  var drawn = @sketch
  if @stroke is some(stroke) { drawn.redraw(stroke.melody) }
  drawn
}

var history = History<Sketch>.new()
pub live can_undo = @stroke is not none or @history.can_undo()
pub live can_redo = @history.can_redo()

pub fn choose_tool(chosen: Tool) { @easel.choose(chosen) }

// The tune that the page opens with isn't a change to undo.
pub fn start_with(first: Sketch) { @easel = Easel(first) }

fn record_change(make_change: fn(edit Sketch)) {
  @easel.revise((edit it) => @history.change(edit it, make_change))
}

// A stroke that's under way is finished first, so that the change can't lose it.
fn change(make_change: fn(edit Sketch)) {
  finish_stroke()
  record_change(make_change)
}

// Nothing of another tune is kept, even where it has the same notes.
pub fn set_tune(next: Tune) { change((edit it) => it = Sketch(next)) }

pub fn set_melody(melody: Melody) { change((edit it) => it.redraw(melody)) }
pub fn set_scale(scale: Scale) { change((edit it) => it.set_scale(scale)) }
pub fn set_step(place: Place, step: Step?) { change((edit it) => it.set_step(place, step)) }
pub fn toggle_keep(place: Place) { change((edit it) => it.toggle_keep(place)) }

pub fn use_tool(point: Point) {
  claim if old @tool != :keep {
    @stroke is not none and identical((@easel, @history), old (@easel, @history))
  }

  if @tool == :keep {
    toggle_keep(point.place())
  } else {
    @stroke = Stroke(@tune.melody, @tool, point)
  }
}

pub fn continue_stroke(point: Point) {
  claim identical((@easel, @history), old (@easel, @history))

  if edit @stroke is some(stroke) { stroke.move_to(point) }
}

pub fn finish_stroke() {
  finished = @stroke.take() else return
  record_change((edit it) => it.redraw(finished.melody))
}

// An abandoned stroke changes neither the line, nor what's kept, nor what Undo and Redo would do.
pub fn cancel_stroke() {
  claim @stroke is none and identical((@easel, @history), old (@easel, @history))

  @stroke = none
}

// During a stroke, this abandons it and does nothing else.
pub fn undo_change() {
  claim @stroke is none
  claim if old @stroke is not none { identical((@easel, @history), old (@easel, @history)) }

  if @stroke is not none {
    cancel_stroke()
  } else {
    @easel.revise((edit it) => @history.undo(edit it))
  }
}

pub fn redo_change() {
  finish_stroke()
  @easel.revise((edit it) => @history.redo(edit it))
}
