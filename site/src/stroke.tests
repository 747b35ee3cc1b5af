import ./geometry { point_at, radius_of }
import ./helpers { tune_of }

// Each point is a number of ticks from the top, and a height in steps.
fn drawn(points: [(F64, F64)], over: Str = "", tool: Tool = :draw) -> Text {
  path = points.map(((ticks, height)) => point_at(ticks, radius_of(height)))
  var stroke = Stroke(tune_of(over).melody, tool, path[0])
  for point in path[1..] { stroke.move_to(point) }
  stroke.melody.spelling()
}

test "a quick stroke fills in the places that it skips, in either direction" {
  expect drawn([(0.5, 0.0), (8.5, 8.0)]) == "012345678-----------------------"
  expect drawn([(8.5, 8.0), (0.5, 0.0)]) == "012345678-----------------------"
}

test "a stroke crosses the top the short way" {
  expect drawn([(30.5, 2.0), (1.5, 5.0)]) == "45----------------------------23"
}

test "a stroke changes only what it passes over" {
  expect drawn([(2.5, 6.0), (3.5, 6.0)], over: "111111") == "116611--------------------------"
  expect drawn([(2.5, 6.0), (3.5, 6.0)], over: "111111", tool: :eraser)
    == "11--11--------------------------"
}

test "a wobble stays on its note" {
  expect drawn([(0.5, 3.4), (1.5, 3.6), (2.5, 3.4), (3.5, 3.8)])
    == "3334----------------------------"
}

test "beyond the rings, a stroke keeps to the nearest one" {
  expect drawn([(0.5, -3.0), (1.5, 40.0)]) == "08------------------------------"
}

test "a stroke breaks as it crosses the middle" {
  expect drawn([(0.5, 0.0), (8.5, -10.0), (16.5, 1.0)]) == "0---------------1---------------"
}

test "a stroke breaks even if the hand is too quick to be seen in the middle" {
  expect drawn([(0.5, 0.0), (15.5, 1.0)]) == "0--------------1----------------"
}

test "a stroke goes on if the hand just misses the middle" {
  expect drawn([(0.5, 0.0), (10.5, 0.0)]) == "00000000000---------------------"
  expect drawn([(0.5, 0.0), (2.5, 40.0)]) == "048-----------------------------"
  expect drawn([(2.5, 40.0), (0.5, 0.0)]) == "048-----------------------------"
}

type Coordinate = Int where -400 <= it <= 400

// The places that a straight stroke marks, if the browser reports it in this many moves.
fn places_marked(from: Point, to: Point, moves: Int) -> List<Int> {
  var stroke = Stroke(Melody {}, :draw, from)
  for move in 1..moves {
    part = F64(move) / F64(moves)
    stroke.move_to(Point { x: from.x + part * (to.x - from.x), y: from.y + part * (to.y - from.y) })
  }

  stroke.move_to(to)
  List.filled_by(32, i => i).filter(place => stroke.melody.steps[place] is not none)
}

test "a quick hand marks no place that a slow one leaves alone" (
  start: (Coordinate, Coordinate),
  end: (Coordinate, Coordinate),
) {
  from = Point { x: F64(start.0), y: F64(start.1) }
  to = Point { x: F64(end.0), y: F64(end.1) }
  slow = places_marked(from, to, 4000)
  expect places_marked(from, to, 1).filter(place => not slow.has(place)) == []
}
