// The shaft of light that sweeps around the dome. Whatever it touches is being sung.
import ./geometry { degrees_of, radius_of, sky_radius }
import ./lines { lift_of }
import ./performance { Performance }

// The page sets the angle once a tick, and the style sheet carries it on to the next.
pub view Beam(performance: Performance, is_moving: Bool, tick_seconds: F64) {
  <div
    class="beam layer"
    class.on-beat={performance.is_on_beat()}
    class.still={not is_moving}
    style.rotate="{degrees_of(F64(performance.now))}deg"
    style.animation-duration="{tick_seconds}s"
  >
    <svg class="layer" viewBox="-500 -500 1000 1000" aria-hidden="true">
      <line y2={-sky_radius}/>
      for choir in reverse 0..performance.choirs_singing {
        entrance = performance.round.entrances[choir]
        step = performance.round.tune.step_at(entrance, performance.now) else continue
        <g class="spark choir-{choir}" style.translate="0 {-radius_of(lift_of(choir, step))}px">
          <circle class="glow" r="19"/>
          <circle r="8"/>
        </g>
      }
    </svg>
  </div>
}
