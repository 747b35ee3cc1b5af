// The painted ceiling, which is also the staff: it has a ring for each step and a rib for each
// beat.
import ./geometry { degrees_of, oculus_radius, radius_of, sky_radius }
import ./melody { beats_per_lap, ticks_per_beat, top_step }
import ./scale { home_step }

pub view Vault() {
  <svg class="layer" viewBox="-500 -500 1000 1000" aria-hidden="true">
    <defs>
      <radialGradient id="lapis">
        <stop offset="0.15" stop-color="#4a5aa8"/>
        <stop offset="0.32" stop-color="#23337c"/>
        <stop offset="0.72" stop-color="#141e55"/>
        <stop offset="1" stop-color="#090d2b"/>
      </radialGradient>
    </defs>
    <circle class="cornice" r="498"/>
    <circle class="drum" r="478"/>
    <circle class="cornice" r="412"/>
    <circle class="sky" r={sky_radius} fill="url(#lapis)"/>
    for step in 0..=top_step {
      <circle class="ring" class.home={step == home_step} r={radius_of(F64(step))}/>
    }
    for beat in 0..beats_per_lap {
      <g transform="rotate({degrees_of(F64(beat * ticks_per_beat))})">
        <line class="rib" class.first={beat == 0} y1={-oculus_radius} y2={-sky_radius}/>
        <circle class="stud" cy="-403" r="3"/>
        <Stars/>
      </g>
    }
    <circle class="sunburst" r={oculus_radius + 8.0} pathLength="96"/>
    <text x="-8" y={-radius_of(0.0) + 19.0}>"low"</text>
    <text x="-8" y={-radius_of(F64(top_step)) - 9.0}>"high"</text>
  </svg>
}

// The stars between two ribs shrink toward the middle, which makes the dome look deep.
view Stars() {
  for step in 1..top_step by 2 {
    radius = radius_of(F64(step) + 0.5)
    <path
      class="star"
      transform="rotate({degrees_of(1.0)}) translate(0 {-radius}) scale({radius / 330.0})"
      d="M0-7 1.5-1.5 7 0 1.5 1.5 0 7-1.5 1.5-7 0-1.5-1.5Z"
    />
  }
}
