// The dome, seen from below.
import ./gallery { Gallery }
import ./lines { Line }
import ./round { choir_count }
import ./studio
import ./vault { Vault }

pub view Dome() {
  <div class="dome">
    <Vault/>
    <svg
      id="ceiling"
      class="layer"
      viewBox="-500 -500 1000 1000"
      role="img"
      aria-label="The ceiling"
    >
      for choir in reverse 0..choir_count {
        <Line melody={studio.tune.melody} choir={choir} entrance={studio.round.entrances[choir]}/>
      }
    </svg>
    <svg class="layer moving" viewBox="-500 -500 1000 1000" aria-hidden="true">
      for choir in 0..choir_count { <Gallery choir={choir}/> }
    </svg>
  </div>
}
