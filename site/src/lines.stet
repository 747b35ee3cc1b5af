// The melody and its copies, as they're painted on the ceiling.
import ./conductor
import ./entrances { Entrance }
import ./geometry { degrees_of, line_path, notes_path, point_at, radius_of }
import ./melody { Melody, ticks_per_beat, ticks_per_lap }
import ./round { Choir, Round }
import ./sketch { Sketch }
import ./words { numeral }

// Each choir is drawn a fraction of a step off the ring, so that two on the same note both show.
const lanes = [0.0, 0.27, -0.27, 0.15, -0.15, 0.39, -0.39, 0.03]

pub fn lift_of(choir: Choir, steps: Int) -> F64 { F64(steps) + lanes[choir] }

fn turn_of(entrance: Entrance) -> F64 { degrees_of(F64(entrance.delay * ticks_per_beat)) }

// A choir's copy is the line itself, turned by its delay and moved outward by its shift. A badge on
// the rim marks the beat where it begins.
pub view Line(melody: Melody, choir: Choir, entrance: Entrance) {
  live turn = turn_of(entrance)
  live lift = lift_of(choir, entrance.shift)

  <g class="line choir-{choir} {conductor.presence_of(choir).name}" style.rotate="{@turn}deg">
    <path class="thread" d={line_path(melody, @lift)}/>
    <path class="notes" d={notes_path(melody, @lift)}/>
    <g class="entrance" transform="translate(0 -403) rotate({-@turn})">
      <circle r="14"/>
      <text y="4">{numeral(choir)}</text>
    </g>
  </g>
}

// A heart on each half beat that's kept.
pub view KeptMarks(sketch: Sketch) {
  for place in 0..ticks_per_lap if sketch.kept[place] {
    step = sketch.tune.melody.steps[place] else continue
    point = point_at(F64(place) + 0.5, radius_of(F64(step)))
    <path
      class="kept"
      data-half-beat={place + 1}
      transform="translate({point.x.round()} {point.y.round()})"
      d="M0 13-11 1A7.5 7.5 0 0 1 0-8 7.5 7.5 0 0 1 11 1Z"
    />
  }
}

// The copy that a choir would sing from this entrance, with a count wherever it clashes with
// earlier choirs.
pub view MarkedLine(round: Round, choir: Choir, entrance: Entrance) {
  <g class="marked choir-{choir}">
    <path
      d={line_path(round.tune.melody, lift_of(choir, entrance.shift))}
      transform="rotate({turn_of(entrance)})"
    />
    for tick in 0..ticks_per_lap {
      step = round.tune.step_at(entrance, tick) else continue
      clashes = round.entrances[..choir].count(other => round.tune.clash_at(entrance, other, tick))
      if clashes > 0 {
        point = point_at(F64(tick) + 0.5, radius_of(lift_of(choir, step)))
        <g class="clash" transform="translate({point.x.round()} {point.y.round()})">
          <circle r="12"/>
          <text y="5">"{clashes}"</text>
        </g>
      }
    }
  </g>
}
