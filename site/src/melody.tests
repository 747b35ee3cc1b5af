fn written(spelling: Str) -> Melody { Melody.parse(spelling) else panic("a misspelled line") }

test "equal neighbors are one note, until a rest or the top of the dome" {
  expect written("333-3880----------------------33").notes() == [
    Note { start: 0, ticks: 3, step: 3 },
    Note { start: 4, ticks: 1, step: 3 },
    Note { start: 5, ticks: 2, step: 8 },
    Note { start: 7, ticks: 1, step: 0 },
    Note { start: 30, ticks: 2, step: 3 },
  ]
}

test "the notes cover just what was drawn" (melody: Melody) {
  var rebuilt = Melody {}
  for note in melody.notes() {
    for place in note.start..note.start + note.ticks { rebuilt.steps[place] = note.step }
  }

  expect rebuilt == melody
  expect melody.is_blank() == melody.notes().is_empty()
}

test "a line reads back from its spelling" (melody: Melody) {
  expect Melody.parse(melody.spelling()) == melody
}

test "a misspelled line is refused" {
  expect Melody.parse("0".repeat(30) + each("", "0", "000", "09", "0x", "é")) is none
}
