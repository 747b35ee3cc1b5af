expect [-3, 0, 2, 3, 5, 11].map(step => Scale.bright.pitch(step)) == [46, 51, 55, 56, 60, 70]
expect [-2, 0, 3, 5, 10].map(step => Scale.open.pitch(step)) == [44, 48, 56, 60, 72]
expect [5, 8].map(step => Scale.ancient.pitch(step)) == [58, 64]
expect [5, 8].map(step => Scale.solemn.pitch(step)) == [58, 63]

test "a higher step is a higher pitch" (scale: Scale, step: i8) {
  expect scale.pitch(step) < scale.pitch(Int(step) + 1)
}

test "C clashes with its neighbors and with F sharp, whichever is named first" {
  pitches = List.filled_by(15, i => 60 + i)
  expect pitches.filter(pitch => is_clash(60, pitch)) == [61, 62, 66, 70, 71, 73, 74]
  expect pitches.filter(pitch => is_clash(pitch, 60)) == [61, 62, 66, 70, 71, 73, 74]
}
