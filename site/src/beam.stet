// The shaft of light that sweeps around the dome. Whatever it touches is being sung.
import browser
import ./geometry { degrees_of, radius_of, sky_radius }
import ./lines { lift_of }
import ./playhead { Playhead }

// The page sets the angle once a tick, and the style sheet carries it on to the next.
pub view Beam(playhead: Playhead, moving_since: MonotonicTime?) {
  // The page may hear of a tick late, so the sweep begins as far in as the sound has got.
  task catch_up {
    restart on playhead, moving_since

    await next_draw()
    beam = document.element("div#beam")
    var sung = playhead.time_into_tick()
    if moving_since is some(since) { sung += Clock.monotonic() - since }
    for sweep in beam.get_animations() {
      // Without a start time, a moving sweep would wait for the next frame, and then stay behind.
      if moving_since is none {
        sweep.current_time = sung.ms()
      } else {
        sweep.start_time = window.performance.now() - F64(sung.ms())
      }
    }
  }

  performance = playhead.performance

  <div
    id="beam"
    class="beam layer"
    class.still={moving_since is none}
    style.rotate="{degrees_of(F64(performance.now))}deg"
    style.animation-duration="{playhead.tick_length().float_seconds()}s"
  >
    <svg class="layer" viewBox="-500 -500 1000 1000" aria-hidden="true">
      <line y2={-sky_radius}/>
      for choir in reverse 0..performance.choirs_singing {
        entrance = performance.round.entrances[choir]
        step = performance.round.tune.step_at(entrance, performance.now) else continue
        <g class="spark choir-{choir}" style.translate="0 {-radius_of(lift_of(choir, step))}px">
          <circle class="glow" r="19"/>
          <circle r="8"/>
        </g>
      }
    </svg>
  </div>
}
