// The melody and its copies, as they're painted on the ceiling.
import ./conductor
import ./entrances { Entrance }
import ./geometry { degrees_of, line_path, notes_path }
import ./melody { Melody, ticks_per_beat }
import ./round { Choir }
import ./words { numeral }

// Each choir is drawn a fraction of a step off the ring, so that two on the same note both show.
const lanes = [0.0, 0.27, -0.27, 0.15, -0.15, 0.39, -0.39, 0.03]

pub fn lift_of(choir: Choir, steps: Int) -> F64 { F64(steps) + lanes[choir] }

// A choir's copy is the line itself, turned by its delay and moved outward by its shift. A badge on
// the rim marks the beat where it begins.
pub view Line(melody: Melody, choir: Choir, entrance: Entrance) {
  live turn = degrees_of(F64(entrance.delay * ticks_per_beat))
  live lift = lift_of(choir, entrance.shift)

  <g class="line choir-{choir} {conductor.presence_of(choir).name}" style.rotate="{@turn}deg">
    <path class="thread" d={line_path(melody, @lift)}/>
    <path class="notes" d={notes_path(melody, @lift)}/>
    <g class="entrance" transform="translate(0 -403) rotate({-@turn})">
      <circle r="14"/>
      <text y="4">{numeral(choir)}</text>
    </g>
  </g>
}
