// Where things are on the ceiling. Time runs clockwise from the top, and pitch rises outward from
// the middle, which is the origin.
import math { tau }
import ./melody { Melody, Note, Place, place_of, ticks_per_lap, top_step }

pub const dome_radius = 500.0
pub const sky_radius = 394.0
pub const oculus_radius = 72.0

const lowest_ring = 132.0
const ring_spacing = 27.0

// Only a shifted copy goes beyond the rings that can be drawn on, so the steps there are narrower.
const margin_spacing = 12.0

pub data Point { x: F64, y: F64 }

pub fn radius_of(step: F64) -> F64 {
  on_rings = step.clamp(0.0, F64(top_step))
  lowest_ring + on_rings * ring_spacing + (step - on_rings) * margin_spacing
}

pub fn degrees_of(ticks: F64) -> F64 { 360.0 * ticks / F64(ticks_per_lap) }

pub fn point_at(ticks: F64, radius: F64) -> Point {
  angle = tau * ticks / F64(ticks_per_lap)
  Point { x: radius * angle.sin(), y: -radius * angle.cos() }
}

pub fn Point.radius(self) -> F64 { @x.hypot(@y) }

// How near the middle a straight path between two points comes.
pub fn least_radius(from: Point, to: Point) -> F64 {
  (dx, dy) = (to.x - from.x, to.y - from.y)
  if from.x * dx + from.y * dy >= 0.0 { return from.radius() }
  if to.x * dx + to.y * dy <= 0.0 { return to.radius() }
  (from.x * dy - from.y * dx).abs() / dx.hypot(dy)
}

pub fn Point.place(self) -> Place {
  place_of((@x.atan2(-@y) / tau * F64(ticks_per_lap)).floor().to_int_clamped())
}

// How many steps a point is outside the lowest ring.
pub fn Point.height(self) -> F64 { (@radius() - lowest_ring) / ring_spacing }

fn coordinates(ticks: F64, radius: F64) -> Text {
  point = point_at(ticks, radius)
  "{point.x.to_fixed(1)} {point.y.to_fixed(1)}"
}

// A note's arc stops this many ticks short at each end, to leave room for the slur to the next.
const note_inset = 0.3

data Arc { from: F64, to: F64, radius: F64 }

fn arc_of(note: Note, lift: F64) -> Arc {
  Arc {
    from: F64(note.start) + note_inset,
    to: F64(note.start + note.ticks) - note_inset,
    radius: radius_of(F64(note.step) + lift),
  }
}

fn Arc.move_to_start(self) -> Text { "M{coordinates(@from, @radius)}" }

fn Arc.sweep(self) -> Text {
  large_flag = if degrees_of(@to - @from) > 180.0 { 1 } else { 0 }
  "A{@radius.to_fixed(0)} {@radius.to_fixed(0)} 0 {large_flag} 1 {coordinates(@to, @radius)}"
}

fn Arc.slur_to(self, next: Arc) -> Text {
  middle = (@to + next.from) / 2.0
  controls = "{coordinates(middle, @radius)} {coordinates(middle, next.radius)}"
  "C{controls} {coordinates(next.from, next.radius)}"
}

// An SVG path with an arc for each note, `lift` steps outside its own ring.
pub fn notes_path(melody: Melody, lift: F64) -> Text {
  melody.notes()
    .map(note => arc_of(note, lift))
    .map(arc => arc.move_to_start() + arc.sweep())
    .join(" ")
}

// The same arcs, joined into a line that breaks only at a rest.
pub fn line_path(melody: Melody, lift: F64) -> Text {
  notes = melody.notes()
  var path = ""
  for index, note in notes {
    arc = arc_of(note, lift)
    follows_note = note.start > 0 and melody.steps[note.start - 1] is not none
    path += if follows_note {
      arc_of(notes[index - 1], lift).slur_to(arc)
    } else {
      arc.move_to_start()
    }

    path += arc.sweep()
  }

  path
}
