import ./entrances { Entrance }
import ./round { Round }

expect Song.all.all(song => not song.tune().melody.is_blank())
expect improvise(1) != improvise(2)

test "an improvised line breathes twice, and ends at home" (seed: Int) {
  melody = improvise(seed)
  expect List.filled_by(32, i => i).filter(i => melody.steps[i] is none) == [14, 15, 30, 31]
  expect melody.steps[29] == home_step
  expect melody.notes().size >= 10
}

test "the second choir finds the place where children come in on Frère Jacques" {
  expect Round(Song.jacques.tune()).entrances[1] == Entrance { delay: 4, shift: 0 }
}
