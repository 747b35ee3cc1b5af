// A tune, and the parts of it that its author wants to keep.
import ./entrances { Tune }
import ./melody { Melody, Note, Place, Step, ticks_per_lap }
import ./scale { Scale }

pub type Sketch { pub readonly tune: Tune, pub readonly kept: [Bool; ticks_per_lap] }
  // No rest is kept.
  claim every place in 0..32 {
    if @kept[place] { @tune.melody.steps[place] is not none }
  }

pub fn Sketch.new(tune: Tune) -> Sketch { Sketch { tune, kept: [false; ticks_per_lap] } }

pub fn Sketch.set_scale(edit self, scale: Scale) { @tune.scale = scale }

// Frees just the half beats that it changes.
pub fn Sketch.redraw(edit self, melody: Melody) {
  claim @tune == Tune { melody, scale: old @tune.scale }
  claim every place in 0..32 {
    @kept[place] == ((old @kept)[place] and melody.steps[place] == (old @tune).melody.steps[place])
  }

  for place in 0..ticks_per_lap {
    if melody.steps[place] != @tune.melody.steps[place] { @kept[place] = false }
  }

  @tune.melody = melody
}

pub fn Sketch.set_step(edit self, place: Place, step: Step?) {
  var melody = copy @tune.melody
  melody.steps[place] = step
  @redraw(melody)
}

pub fn Sketch.keeps_any_of(self, note: Note) -> Bool {
  @kept[note.start..note.start + note.ticks].has(true)
}

// Keeps the whole note at this place, or frees it if any of it was kept.
pub fn Sketch.toggle_keep(edit self, place: Place) {
  claim @tune == old @tune

  note = @tune.melody.notes().first_where(it => it.start <= place < it.start + it.ticks) else return
  is_kept = @keeps_any_of(note)
  @kept[note.start..note.start + note.ticks].fill(not is_kept)
}

// Writes a 1 for each half beat that's kept, and a 0 for each that's free.
pub fn Sketch.kept_spelling(self) -> Text { @kept.map(is_kept => "{Int(is_kept)}").join("") }

// A rest can't be kept, so a spelling that keeps one is damaged, or is meant for another line.
pub fn Sketch.parse(tune: Tune, kept_spelling: Str) -> Sketch? {
  if kept_spelling.size != ticks_per_lap { return none }

  var sketch = Sketch(tune)
  for place, symbol in kept_spelling.bytes {
    if symbol == '0' { continue }
    if symbol != '1' or tune.melody.steps[place] is none { return none }
    sketch.kept[place] = true
  }

  sketch
}
