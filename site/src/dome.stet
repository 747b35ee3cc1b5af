// The dome, seen from below.
import browser
import icons { Icon }
import ./conductor
import ./caption { Caption }
import ./voices { silence }
import ./beam { Beam }
import ./gallery { Gallery }
import ./geometry { Point, dome_radius, notes_path, sky_radius }
import ./keyboard { Cursor, CursorReading }
import ./lines { KeptMarks, Line, MarkedLine }
import ./pick
import ./spotlight
import ./round { choir_count, lead }
import ./studio
import ./sweetener
import ./vault { Vault }

pub view Dome() {
  live chord = if conductor.is_sounding {
    conductor.performance?.chord() else silence
  } else {
    silence
  }

  <div class="dome">
    <Vault/>
    <Ceiling/>
    <CursorReading/>
    <svg class="layer moving" viewBox="-500 -500 1000 1000" aria-hidden="true">
      for choir in 0..choir_count { <Gallery choir={choir} chord={@chord}/> }
    </svg>
    if conductor.playhead is some(playhead) {
      <Beam playhead={playhead} moving_since={conductor.moving_since}/>
    }
    <button class="oculus" disabled={studio.is_blank} on.click={conductor.toggle()}>
      if conductor.is_singing {
        <Icon name={icons.pause}/> "Pause"
      } else {
        <Icon name={icons.play}/> "Sing"
      }
    </button>
  </div>
  <Caption/>
}

// The event gives pixels from a corner, and the dome may be drawn at any size.
fn point_of(event: PointerEvent) -> Point {
  scale = 2.0 * dome_radius / event.width
  Point { x: event.x * scale - dome_radius, y: event.y * scale - dome_radius }
}

// The layer that's drawn on.
view Ceiling() {
  var pointer_id = 0

  fn press(event: PointerEvent) {
    point = point_of(event)
    if event.button != 0 or studio.stroke is not none or point.radius() > sky_radius { return }
    @pointer_id = event.id
    studio.use_tool(point)
  }

  fn release() {
    studio.finish_stroke()
    conductor.sing_unless_paused()
  }

  fn is_drawing(event: PointerEvent) -> Bool {
    studio.stroke is not none and event.id == @pointer_id
  }

  <svg
    id="ceiling"
    class="layer"
    class.keeping={studio.tool == :keep}
    viewBox="-500 -500 1000 1000"
    role="application"
    aria-label="The ceiling"
    tabindex="0"
    on.pointerdown={press(event)}
    on.pointermove={if is_drawing(event) { studio.continue_stroke(point_of(event)) }}
    on.pointerup={if is_drawing(event) { release() }}
    on.pointercancel={if is_drawing(event) { studio.cancel_stroke() }}
    on.keydown={keyboard.press_on_ceiling(event)}
  >
    <g
      class="copies"
      class.behind={
        studio.stroke is not none or pick.picked is not none or spotlight.marked is not none
      }
    >
      if not studio.is_blank {
        for choir in reverse 1..choir_count {
          <Line melody={studio.tune.melody} choir={choir} entrance={studio.round.entrances[choir]}/>
        }
      }
    </g>
    // This goes under the gold line, so that it doesn't hide the hearts.
    if pick.picked == 0 and studio.stroke is none {
      <MarkedLine round={studio.round} choir={0} entrance={lead}/>
    }
    if sweetener.fall is some(fall) { <path class="vacated" d={notes_path(fall.vacated, 0.0)}/> }
    <Line melody={studio.preview.tune.melody} choir={0} entrance={lead}/>
    <KeptMarks sketch={studio.preview}/>
    if studio.stroke is some(stroke) {
      <polyline class="ink" points={stroke.ink.map(point => "{point.x},{point.y}").join(" ")}/>
    } else if spotlight.marked is some(entrance) {
      <MarkedLine round={studio.round} choir={spotlight.choir} entrance={entrance}/>
    }
    <Cursor/>
  </svg>
}

// A button that's let go in another window may never be reported.
task end_stroke_on_blur {
  loop {
    await Window.wait_for(["blur"])
    studio.finish_stroke()
  }
}

// A finger draws without moving the focus, which may even be in a toast that swallows Escape. So
// this listens to the whole window, and hears each key first.
task abandon_stroke_on_escape {
  run while studio.stroke is not none

  window.on_keydown(event => if event.key == "Escape" { studio.cancel_stroke() }, capture: true)
  await until false
}
