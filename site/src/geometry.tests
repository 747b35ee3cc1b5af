import ./helpers { tune_of }

expect [-3.0, 0.0, 1.0, 8.0, 11.0].map(radius_of) == [96.0, 132.0, 159.0, 348.0, 384.0]

// An inset of 0.3 ticks is 3.375 degrees, whose sine is 0.0589 and whose cosine is 0.9983.
test "a note of four beats goes from the top to the right, on its own ring" {
  melody = tune_of("00000000").melody
  expect notes_path(melody, 0.0) == "M7.8 -131.8A132 132 0 0 1 131.8 -7.8"
  expect notes_path(melody, 1.0) == "M9.4 -158.7A159 159 0 0 1 158.7 -9.4"
}

test "a note of a whole lap goes the long way around" {
  expect notes_path(tune_of("0".repeat(32)).melody, 0.0) == "M7.8 -131.8A132 132 0 1 1 -7.8 -131.8"
}

test "the line breaks only at a rest" {
  path = line_path(tune_of("-012-34").melody, 0.0)
  expect path.bytes.filter(symbol => symbol is 'A'..='Z') == "MACACAMACA".bytes
}
