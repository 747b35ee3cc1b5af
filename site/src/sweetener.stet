// The total of the clashes, and the button that lowers it.
import icons { Icon }
import worker
import widgets/toasts
import ./conductor
import ./melody { Melody }
import ./round { ChoirCount }
import ./sketch { Sketch }
import ./studio
import ./sweetening { sweeten }

live total = studio.round.total(conductor.choirs_wanted)

// All that an answer depends on.
live question = (studio.sketch, conductor.choirs_wanted)

// `vacated` has the old height of each half beat that was moved, and rests everywhere else.
pub data Fall { from: Int, to: Int, vacated: Melody }

pub var fall: Fall? = none

action look_for_better() {
  skip if running

  studio.finish_stroke()
  report_nothing_better.stop()
  (sketch, choirs) = @question
  await race(
    () => {
      answer = await worker.run(() => sweeten(sketch, choirs))
      if not has_moved_on(sketch, choirs) { take_up(answer) }
    },
    () => await until has_moved_on(sketch, choirs),
  )
}

fn has_moved_on(sketch: Sketch, choirs: ChoirCount) -> Bool {
  studio.stroke is not none or @question != (sketch, choirs)
}

fn take_up(answer: Melody?) {
  melody = answer else {
    toasts.show("Sweeten couldn't be loaded. Check your connection, and try again.", kind: :error)
    return
  }

  if melody == studio.tune.melody {
    report_nothing_better()
  } else {
    (from, vacated) = (@total, studio.tune.melody.without(melody))
    studio.set_melody(melody)
    report_fall(Fall { from, to: @total, vacated })
  }
}

action report_fall(latest: Fall) {
  restart if running

  @fall = latest
  shown = (studio.tune, conductor.choirs_wanted)
  await until (studio.tune, conductor.choirs_wanted) != shown
  @fall = none
}

// The page says so for as long as this runs. Freeing a note may open the way to something better.
action report_nothing_better() {
  restart if running

  asked = @question
  await until @question != asked
}

pub view Sweetener() {
  <div class="sweetener">
    <button disabled={@total == 0} aria-busy={look_for_better.running} on.click={look_for_better()}>
      <Icon name={icons.wand_sparkles}/>"Sweeten"
    </button>
    <p id="total">
      <strong>"{@total}"</strong> if @total == 1 { " clash in total" } else { " clashes in total" }
    </p>
    <div id="outcome" role="status">
      if @fall is some(fall) { <p>"The total fell from {fall.from} to {fall.to}."</p> }
      if look_for_better.running { <p>"Sweetening…"</p> }
      if report_nothing_better.running { <p>"Sweeten found nothing better."</p> }
    </div>
  </div>
}
