test "the limiter leaves a safe sound alone, turns a loud one down, and recovers" {
  var limiter = Limiter()
  safe = Stereo { left: 0.5, right: -0.8 }
  expect limiter.limit(safe) == safe
  expect limiter.limit(Stereo { left: 1.0, right: -2.0 }) == Stereo { left: 0.445, right: -0.89 }
  expect limiter.limit(safe).left < 0.25
  for _ in 0..16_000 { _ = limiter.limit(safe) }
  expect limiter.limit(safe) == safe
}

test "the round swells as each choir joins, while each singer gets quieter" {
  for choirs in 2..=8 {
    expect voice_power(choirs) < voice_power(choirs - 1)
    expect voice_power(choirs) * F64(choirs) > voice_power(choirs - 1) * F64(choirs - 1)
  }
}
