// Turns one movement of the hand into notes.
import ./geometry { Point, least_radius, oculus_radius }
import ./melody { Melody, Place, Step, place_of, ticks_per_lap, top_step }

pub type Tool = draw | eraser | keep

// Keep acts at a tap, and makes no stroke.
pub type Brush = Tool where it != :keep

// The hand has to get this many steps from its note to leave it, so a wobble doesn't make a trill.
const stickiness = 0.7

// The ink shows only this many of the latest points.
const ink_length = 90

data Touch { place: Place, step: Step }

// `melody` is the line with the stroke so far. What the stroke hasn't passed over stays as it was.
pub type Stroke {
  pub readonly melody: Melody,
  pub readonly ink: List<Point> = [],
  tool: Brush,
  last: Touch? = none,
}

pub fn Stroke.new(melody: Melody, tool: Brush, start: Point) -> Stroke {
  var stroke = Stroke { melody, tool }
  stroke.move_to(start)
  stroke
}

pub fn Stroke.move_to(edit self, point: Point) {
  previous = @ink.last() else point
  @ink.push(point)
  if @ink.size > ink_length { _ = @ink.remove(0) }

  // Near the middle, a tiny movement would sweep over half the lap, so a stroke breaks there.
  if least_radius(previous, point) < oculus_radius { @last = none }
  if point.radius() < oculus_radius { return }

  touch = Touch { place: point.place(), step: @step_for(point.height()) }
  @sweep(@last else touch, touch)
  @last = touch
}

fn Stroke.step_for(self, height: F64) -> Step {
  if @last is some(last) and (height - F64(last.step)).abs() < stickiness { return last.step }
  nearest_step(height)
}

fn nearest_step(height: F64) -> Step { height.round().to_int_clamped(0, top_step) }

// A quick hand skips places, so this fills them in, going the short way around.
fn Stroke.sweep(edit self, from: Touch, to: Touch) {
  half_lap = ticks_per_lap / 2
  distance = place_of(to.place - from.place + half_lap) - half_lap
  for passed in 1..distance.abs() {
    height = F64(from.step) + F64((to.step - from.step) * passed) / F64(distance.abs())
    @mark(place_of(from.place + passed * distance.sign()), nearest_step(height))
  }

  @mark(to.place, to.step)
}

fn Stroke.mark(edit self, place: Place, step: Step) {
  @melody.steps[place] = if @tool == :draw { step } else { none }
}
