// A map of every entrance that one choir tried, with a row for each delay and a column for each
// shift. spotlight.stet decides which square is shown.
import widgets/list_keys
import ./easel { Easel }
import ./entrances { Trial, allows_shift, widest_shift }
import ./melody { beats_per_lap }
import ./pick
import ./speaker
import ./spotlight
import ./studio
import ./words { numeral, trial_words }

const left_margin = 38
const top_margin = 17
const square_width = 38
const square_height = 17

fn left_of(shift: Int) -> Int { left_margin + (shift + widest_shift) * square_width }
fn top_of(delay: Int) -> Int { top_margin + (delay - 1) * square_height }

// The keys set out from the best square, and pass over the rows that are taken.
fn press(event: KeyEvent) {
  if event.alt or event.ctrl or event.meta { return }
  axis: list_keys.Axis = if event.key is "ArrowLeft" | "ArrowRight" { :row } else { :column }
  move = list_keys.move_for(event.key, axis) else return
  event.prevent_default()

  from = (spotlight.shown_trial else spotlight.ranking[0]).entrance
  in_line = spotlight.ranking
    .map(trial => trial.entrance)
    .filter(it => if axis == :row { it.delay == from.delay } else { it.shift == from.shift })
    .sorted_by(it => (it.delay, it.shift))
  reached = list_keys.item_after(move, in_line.find(from), in_line.size, :stop, _ => true)
    else panic("a square is in its own row and column")
  spotlight.notice(:key_reaches(in_line[reached]))
}

pub view Ranking() {
  // Showing a square never changes the line, the pick or the sound.
  claim never uses Easel.revise
  claim never uses pick.toggle
  claim never uses speaker.tell

  var has_focus = false
  live name = "Choir {numeral(spotlight.choir)}"
  live best = spotlight.ranking[0]
  live worst = spotlight.ranking[spotlight.ranking.size - 1]

  <h2>"{@name} tried {spotlight.ranking.size} ways in"</h2>
  <p class="verdict" aria-live={if @has_focus { "polite" } else { "off" }}>
    if spotlight.shown_trial is some(trial) {
      "{trial_words(trial)}."
    } else {
      "The best is {trial_words(@best)}."
    }
  </p>
  <svg
    class="ranking choir-{spotlight.choir}"
    viewBox="0 0 {left_of(widest_shift + 1)} {top_of(beats_per_lap)}"
    role="application"
    tabindex="0"
    aria-label="{@name}'s entrances have from {@best.clashes} to {@worst.clashes} clashes"
    on.pointerleave={if not event.touch { spotlight.notice(:mouse_or_focus_leaves) }}
    on.keydown={press(event)}
    on.focus={@has_focus = true}
    on.blur={
      @has_focus = false
      spotlight.notice(:mouse_or_focus_leaves)
    }
  >
    <Axes/>
    for trial in spotlight.ranking key trial.entrance {
      <Square
        trial={trial}
        is_best={trial == @best}
        harshness={100 * (trial.clashes - @best.clashes) / max(1, @worst.clashes - @best.clashes)}
      />
    }
  </svg>
  <p class="muted">
    "A clash is half a beat of two notes that rub together. Point at a square or tap it, or Tab to the map and use the arrow keys, to see its clashes on the dome."
  </p>
}

view Axes() {
  <text class="axis" x={left_margin / 2 - 2} y={top_margin / 2}>"beats"</text>
  for shift in -widest_shift..=widest_shift if allows_shift(studio.tune.scale, shift) {
    <text class="axis" x={left_of(shift) + square_width / 2} y={top_margin / 2}>
      if shift == 0 { "same" } else if shift < 0 { "↓{-shift}" } else { "↑{shift}" }
    </text>
  }
  for delay in 1..beats_per_lap {
    <text class="axis" x={left_margin / 2 - 2} y={top_of(delay) + square_height / 2}>
      "{delay}"
    </text>
  }
  for earlier in 1..spotlight.choir {
    <text
      class="taken choir-{earlier}"
      x={left_of(0) + square_width / 2}
      y={top_of(studio.round.entrances[earlier].delay) + square_height / 2}
    >
      "taken by choir {numeral(earlier)}"
    </text>
  }
}

// `harshness` runs from 0 for the best entrance to 100 for the worst.
view Square(trial: Trial, is_best: Bool, harshness: Int) {
  <g
    class="square"
    class.best={is_best}
    class.pointed={spotlight.shown_trial == trial}
    transform="translate({left_of(trial.entrance.shift)} {top_of(trial.entrance.delay)})"
    style.--harshness="{harshness}%"
    on.pointerenter={if not event.touch { spotlight.notice(:mouse_enters(trial.entrance)) }}
    on.pointermove={if not event.touch { spotlight.notice(:mouse_moves(trial.entrance)) }}
    on.pointerup={if event.touch { spotlight.notice(:tap(trial.entrance)) }}
  >
    <rect width={square_width} height={square_height} rx="3"/>
    <text x={square_width / 2} y={square_height / 2}>"{trial.clashes}"</text>
  </g>
}
