// Drawing without a pointer, and the page's shortcuts.
import widgets/shortcuts { Command, Listener }
import ./conductor
import ./geometry { point_at, radius_of }
import ./melody { Place, Step, place_of, ticks_per_beat, top_step }
import ./scale { home_step }
import ./studio

type Action = move(Int) | extend(Int) | raise(Int) | erase | keep | sing | undo | redo

const page_commands: List<Command<Action>> = [
  Command { id: :undo, label: "Undo", keys: "mod+z" },
  Command { id: :redo, label: "Redo", keys: "mod+shift+z" },
]

// Buttons and sliders have their own uses for these keys, so they work only on the ceiling.
const ceiling_commands: List<Command<Action>> = [
  Command { id: :move(1), label: "Go forward", keys: "right" },
  Command { id: :move(-1), label: "Go back", keys: "left" },
  Command { id: :raise(1), label: "Raise the note", keys: "up" },
  Command { id: :raise(-1), label: "Lower the note", keys: "down" },
  Command { id: :extend(1), label: "Draw forward", keys: "shift+right" },
  Command { id: :extend(-1), label: "Draw back", keys: "shift+left" },
  Command { id: :erase, label: "Erase the note", keys: "backspace" },
  Command { id: :keep, label: "Keep or free the note", keys: "k" },
  Command { id: :sing, label: "Sing or pause", keys: "space" },
]

var listener = Listener()
var place: Place = 0
live step = studio.tune.melody.steps[@place]

pub fn press_on_page(event: KeyEvent) {
  if @listener.press(event, page_commands) is some(action) { perform(action) }
}

pub fn press_on_ceiling(event: KeyEvent) {
  action = @listener.press(event, ceiling_commands) else return
  if not (action is :sing | :keep and event.repeat) { perform(action) }
}

fn perform(action: Action) {
  match action {
    :move(ticks) => @place = place_of(@place + ticks)
    :extend(ticks) => write(place_of(@place + ticks), @step)
    :raise(steps) => write(@place, @step.map(it => (it + steps).clamp(0, top_step)) else home_step)
    :erase => write(@place, none)
    :keep => studio.toggle_keep(@place)
    :sing => conductor.toggle()
    :undo => studio.undo_change()
    :redo => studio.redo_change()
  }
}

fn write(target: Place, written: Step?) {
  studio.set_step(target, written)
  @place = target
}

pub view Cursor() {
  live point = point_at(F64(@place) + 0.5, radius_of(F64(@step else home_step)))

  <circle class="cursor" cx={@point.x} cy={@point.y} r="17"/>
}

// Tells a screen reader what's under the cursor.
pub view CursorReading() {
  live half = if @place % ticks_per_beat == 0 { "" } else { " and a half" }
  live note = if @step is some(step) { "height {step + 1} of {top_step + 1}" } else { "a rest" }
  live kept = if studio.sketch.kept[@place] { ", kept" } else { "" }

  <p id="cursor-reading" class="sr-only" aria-live="polite">
    "Beat {@place / ticks_per_beat + 1}{@half}: {@note}{@kept}"
  </p>
}

pub view KeyboardHelp() {
  <details>
    <summary>"Drawing with the keyboard"</summary>
    <p>"Press Tab until the dome has the focus."</p>
    <shortcuts.Sheet commands={ceiling_commands + page_commands}/>
  </details>
}
