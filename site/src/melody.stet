// The one line that everybody sings. It goes once around the dome, which is called a lap.

pub const beats_per_lap = 16

// A tick is half a beat, which is the length of the shortest note.
pub const ticks_per_beat = 2
pub const ticks_per_lap = beats_per_lap * ticks_per_beat

pub const top_step = 8

// A note's height, in steps of the scale.
pub type Step = Int where 0 <= it <= top_step

// One tick of the lap, counted clockwise from the top of the dome.
pub type Place = Int where 0 <= it < ticks_per_lap

// Each place has a step, or none for a rest. Neighbors with the same step are one longer note.
pub data Melody { steps: [Step?; ticks_per_lap] = [none; ticks_per_lap] }

pub data Note { start: Place, ticks: Int, step: Step }

// Where a tick falls, however many laps forward or back it is.
pub fn place_of(tick: Int) -> Place { tick.floor_mod(ticks_per_lap) }

pub fn Melody.is_blank(self) -> Bool { @steps.all(step => step is none) }

// A note that reaches the top of the dome ends there, since that's where the line begins again.
pub fn Melody.starts_note(self, place: Place) -> Bool {
  @steps[place] is not none and (place == 0 or @steps[place - 1] != @steps[place])
}

pub spec fn Melody.holds(self, note: Note) -> Bool {
  every place in note.start..note.start + note.ticks { @steps[place] == note.step }
}

pub fn Melody.notes(self) -> List<Note> {
  claim every note in result { 1 <= note.ticks <= ticks_per_lap - note.start }
  claim every note in result { @holds(note) }

  var notes = List<Note>()
  for place in 0..ticks_per_lap {
    invariant if place > 0 and @steps[place - 1] is not none {
      notes.last() is some(last) and last.start + last.ticks == place
    }

    step = @steps[place] else continue
    if @starts_note(place) {
      notes.push(Note { start: place, ticks: 1, step })
    } else {
      notes[notes.size - 1].ticks += 1
    }
  }

  notes
}

// This line, with a rest wherever the other is the same.
pub fn Melody.without(self, other: Melody) -> Melody {
  var left = self
  for place in 0..ticks_per_lap {
    if @steps[place] == other.steps[place] { left.steps[place] = none }
  }

  left
}

// Writes a digit for each step and a dash for each rest, as in "0022--44…".
pub fn Melody.spelling(self) -> Text {
  @steps.map(step => if step is some(height) { "{height}" } else { "-" }).join("")
}

pub fn Melody.parse(spelling: Str) -> Melody? {
  if spelling.size != ticks_per_lap { return none }

  var melody = Melody {}
  for place, symbol in spelling.bytes {
    if symbol != '-' { melody.steps[place] = try Step.of(try symbol.to_digit(10)) }
  }

  melody
}
