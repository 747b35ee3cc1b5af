// The echo of a stone building, made by eight delays that feed one another.
import ./volume { Stereo }
import ./vowels { sample_rate }

// These are primes, so that the echoes seldom coincide.
const delay_samples = [1259, 1601, 1949, 2311, 2683, 3089, 3517, 4001]

// An echo takes this long to fall by 60 decibels.
pub const decay_seconds = 3.5

const wetness = 0.3

type Delay { samples: List<F64>, feedback: F64, at: Int = 0, echo: F64 = 0.0 }

fn Delay.new(size: Int) -> Delay {
  trips = decay_seconds * F64(sample_rate) / F64(size)
  Delay { samples: List.filled(size, 0.0), feedback: (0.001).pow(1.0 / trips) }
}

// Each echo is a little duller than the last, as it is in air. One that's too faint to hear is
// dropped, since a processor is slow on the very smallest floats.
fn Delay.listen(edit self) {
  @echo += (@samples[@at] * @feedback - @echo) * 0.7
  if @echo.abs() < 1e-12 { @echo = 0.0 }
}

fn Delay.feed(edit self, sample: F64) {
  @samples[@at] = sample
  @at = (@at + 1) % @samples.size
}

pub type Hall { delays: List<Delay> }

pub fn Hall.new() -> Hall { Hall { delays: delay_samples.map(size => Delay(size)) } }

// Returns the sound with its echoes added.
pub fn Hall.resound(edit self, sound: Stereo) -> Stereo {
  var total = 0.0
  for edit delay in @delays {
    delay.listen()
    total += delay.echo
  }

  // Taking twice the mean from each echo scatters it among the others, and adds no energy.
  scatter = 2.0 * total / F64(@delays.size)
  var heard = sound
  for index, edit delay in @delays {
    source = if index % 4 < 2 { sound.left } else { sound.right }
    delay.feed(source + delay.echo - scatter)
    if index % 2 == 0 {
      heard.left += wetness * delay.echo
    } else {
      heard.right += wetness * delay.echo
    }
  }

  heard
}
