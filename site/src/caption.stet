// The words under the dome, which say what's happening and what to try next.
import ./conductor
import ./speaker
import ./studio
import ./voices { voices_per_choir }
import ./words { numeral }

fn headline() -> Text {
  if studio.stroke is not none { return "Let go, and the choirs will learn it" }
  if studio.is_blank { return "The ceiling is blank" }
  performance = conductor.performance else return "Press Sing, or draw over the gold line"
  if not conductor.is_singing { return "Paused" }
  "{performance.choirs_singing * voices_per_choir} voices are singing"
}

fn hint() -> Text {
  if studio.tool == :eraser { return "Drag over the gold line to leave a silence." }
  if studio.tool == :keep {
    return "Tap a gold note to keep it from Sweeten, or again to free it."
  }

  performance = conductor.performance
    else return "Drag around the dome: outward for higher notes, inward for lower."
  if not conductor.is_singing { return "Press Sing to go on." }
  next = performance.choirs_singing
  if next >= conductor.choirs_wanted {
    return "Redraw any part of the line, and they'll all follow."
  }

  beats = performance.beats_until(studio.round.entrances[next])
  "Choir {numeral(next)} enters in {beats.with_noun("beat", "beats")}."
}

pub view Caption() {
  <div class="caption">
    <p role="status">{headline()}</p>
    <p>{hint()}</p>
    if speaker.status == :unavailable {
      <p role="alert" class="warning">
        "The choir can't be heard. It needs a connection, a recent browser and an https address. It tries again when you next press Sing."
      </p>
    }
  </div>
}
