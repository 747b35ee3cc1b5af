// With no delays there's no echo, so a test can hear just the singers.
pub fn open_air() -> Hall { Hall { delays: [] } }

test "the open air adds nothing to a sound" {
  var hall = open_air()
  sound = Stereo { left: 0.5, right: -0.25 }
  for _ in 0..5000 { expect hall.resound(sound) == sound }
}
