import ./helpers { tune_of }

fn kept_places(sketch: Sketch) -> List<Int> {
  List.filled_by(32, place => place).filter(place => sketch.kept[place])
}

fn after_taps(spelling: Str, taps: [Place]) -> Sketch {
  var sketch = Sketch(tune_of(spelling))
  for place in taps { sketch.toggle_keep(place) }
  sketch
}

test "a tap keeps a whole note, which ends at a rest or at the top of the dome" {
  line = "333-3440----------------------33"
  expect kept_places(after_taps(line, [each(0, 1, 2)])) == [0, 1, 2]
  expect kept_places(after_taps(line, [3])) == []
  expect kept_places(after_taps(line, [6, 31])) == [5, 6, 30, 31]
  expect kept_places(after_taps(line, [6, 7, 5])) == [7]
}

test "a tap frees a note that's only partly kept, wherever it lands" {
  var sketch = after_taps("1223", [0, 1])
  sketch.redraw(tune_of("1222").melody)
  expect kept_places(sketch) == [0, 1, 2]
  sketch.toggle_keep(each(1, 3))
  expect kept_places(sketch) == [0]
}

test "a redraw frees just what it changes, and a new mood frees nothing" {
  var sketch = after_taps("44444", [0])
  sketch.redraw(tune_of("45-444").melody)
  sketch.set_scale(:open)
  expect kept_places(sketch) == [0, 3, 4] and sketch.tune == tune_of("45-444", scale: :open)
}

test "what's kept reads back from its spelling" (tune: Tune, taps: List<Place>, melody: Melody) {
  var sketch = Sketch(tune)
  for place in taps { sketch.toggle_keep(place) }
  expect Sketch.parse(tune, sketch.kept_spelling()) == sketch
  sketch.redraw(melody)
  expect Sketch.parse(sketch.tune, sketch.kept_spelling()) == sketch
}

test "a misspelling of what's kept is refused, and so is a kept rest" {
  tune = tune_of("3".repeat(31))
  expect Sketch.parse(tune, "1".repeat(31) + "0") is not none
  expect Sketch.parse(tune, "1".repeat(30) + each("", "0", "000", "20", "-0", "é", "01")) is none
}
