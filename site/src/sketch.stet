// A tune, and the parts of it that its author wants to keep.
import ./entrances { Tune }
import ./melody { Melody, Note, Place, Step, ticks_per_lap }
import ./scale { Scale }

pub type Sketch { pub readonly tune: Tune, pub readonly kept: [Bool; ticks_per_lap] }

pub fn Sketch.new(tune: Tune) -> Sketch { Sketch { tune, kept: [false; ticks_per_lap] } }

pub fn Sketch.set_scale(edit self, scale: Scale) { @tune.scale = scale }

// Frees just the half beats that it changes.
pub fn Sketch.redraw(edit self, melody: Melody) {
  for place in 0..ticks_per_lap {
    if melody.steps[place] != @tune.melody.steps[place] { @kept[place] = false }
  }

  @tune.melody = melody
}

pub fn Sketch.set_step(edit self, place: Place, step: Step?) {
  var melody = copy @tune.melody
  melody.steps[place] = step
  @redraw(melody)
}

pub fn Sketch.keeps_any_of(self, note: Note) -> Bool {
  @kept[note.start..note.start + note.ticks].has(true)
}

// Keeps the whole note at this place, or frees it if any of it was kept.
pub fn Sketch.toggle_keep(edit self, place: Place) {
  note = @tune.melody.notes().first_where(it => it.start <= place < it.start + it.ticks) else return
  is_kept = @keeps_any_of(note)
  @kept[note.start..note.start + note.ticks].fill(not is_kept)
}
