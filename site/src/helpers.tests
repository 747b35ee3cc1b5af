import ./entrances { Tune }
import ./melody { Melody, ticks_per_lap }
import ./scale { Scale }

// A tune that begins with this spelling, and rests for what's left of the lap.
pub fn tune_of(spelling: Str, scale: Scale = :bright) -> Tune {
  melody = Melody.parse(spelling + "-".repeat(ticks_per_lap - spelling.size))
    else panic("a misspelled line")
  Tune { melody, scale }
}
