// Tells the speaker what to sing, and keeps the picture in time with the sound.
import ./melody { ticks_per_beat }
import ./pick
import ./playhead { Plan, Playhead, Tempo }
import ./round { Choir, ChoirCount, choir_count }
import ./speaker
import ./studio
import ./vowels { samples_in }

pub var tempo: Tempo = 75
pub live tick_seconds = 60.0 / F64(@tempo * ticks_per_beat)

pub var choirs_wanted: ChoirCount = choir_count

live plan = Plan { round: studio.round, choirs: @choirs_wanted, tempo: @tempo, picked: pick.picked }

// There's a performance from the first note on, and it's kept through a pause.
pub var playhead: Playhead? = none
pub live performance = @playhead?.performance
pub live is_singing = keep_time.running
pub live is_sounding = @is_singing and not speaker.is_waking

// When the round was at the playhead. It's none during a pause, and while the speaker wakes.
pub var moving_since: MonotonicTime? = none

pub fn set_tempo(chosen: Tempo) { @tempo = chosen }
pub fn set_choirs(count: ChoirCount) { @choirs_wanted = count }

pub fn sing() {
  if @is_singing or studio.is_blank { return }

  if edit @playhead is some(paused) { paused.resume(@plan) } else { @playhead = Playhead(@plan) }

  speaker.wake()
  keep_time()
}

// A new line is sung at once, unless the listener has asked for quiet.
pub fn sing_unless_paused() {
  if @performance is none { sing() }
}

pub fn pause() {
  keep_time.stop()
  @moving_since = none
  fall_silent()
  speaker.doze()
}

// After a stall, the sound may have got further than the picture.
action fall_silent() {
  skip if running

  speaker.tell(:stop)
  if await speaker.reply() is some(heard) { @playhead = heard }
}

pub fn toggle() {
  if @is_singing { pause() } else { sing() }
}

fn stop() {
  pause()
  fall_silent.stop()
  @playhead = none
}

pub fn start_over() {
  stop()
  sing()
}

task stop_when_blank {
  run while studio.is_blank

  stop()
}

// The audio thread works in blocks, so asking it again any sooner would get the same answer.
const shortest_wait = 10ms

// The player keeps its own time. This asks where it is as each tick falls due, and passes on a new
// plan at once.
action keep_time() {
  restart if running

  // The player is always given the latest line, number of choirs, tempo and pick.
  claim before speaker.tell(order) { order is :sing(given) and given.plan == @plan }

  // That takes `plan` on trust, and would hold if it had the wrong pick. This goes back to the pick
  // itself.
  claim before speaker.tell(order) { order is :sing(given) and given.plan.picked == pick.picked }

  // It's first told to sing from the start of the beat where the round stopped.
  claim before speaker.tell(order) {
    speaker.tell called
      or ((order, @playhead) is (:sing(given), some(paused)) and given.resumes(paused, @plan))
  }

  await until not speaker.is_waking and not fall_silent.running
  var guess = @playhead else return
  guess.resume(@plan)
  loop {
    invariant speaker.tell called or (@playhead is some(paused) and guess.resumes(paused, @plan))

    asked = Clock.monotonic()
    guess.plan = @plan
    speaker.tell(:sing(copy guess))
    current = await speaker.reply() else guess
    (@playhead, @moving_since) = (current, asked)

    due = asked + max(current.time_to_next_tick(), shortest_wait)
    await race(() => await sleep(due - Clock.monotonic()), () => await until @plan != current.plan)
    guess = guess_after(current, Clock.monotonic() - asked)
  }
}

// After a delay longer than this, as when a laptop sleeps, a silent round doesn't rush to catch up.
const longest_catch_up = 100ms

// Until there's sound to follow, the round goes by the page's clock.
fn guess_after(take playhead: Playhead, elapsed: Duration) -> Playhead {
  expected = playhead.time_to_next_tick()
  counted = if elapsed - expected > longest_catch_up { expected } else { elapsed }
  for _ in 0..samples_in(counted.float_seconds()) { _ = playhead.step() }
  playhead
}

// Before the singing begins, every choir that's wanted is on show.
pub type Presence = on_show | joined | next | waiting | absent

pub fn presence_of(choir: Choir) -> Presence {
  joined = @performance?.choirs_singing else 0
  if choir < joined { return :joined }
  if choir >= @choirs_wanted { return :absent }
  if joined == 0 { :on_show } else if choir == joined { :next } else { :waiting }
}
