// Keeps time, and tells the speaker what to sing.
import ./melody { ticks_per_beat }
import ./performance { ChoirCount, Performance }
import ./playhead { Tempo }
import ./round { Choir, choir_count }
import ./speaker
import ./studio
import ./synth { Cue }

pub var tempo: Tempo = 75
pub live tick_seconds = 60.0 / F64(@tempo * ticks_per_beat)

pub var choirs_wanted: ChoirCount = choir_count

// There's a performance from the first note on, and it's kept through a pause.
pub var performance: Performance? = none
pub live is_singing = keep_time.running

pub fn set_tempo(chosen: Tempo) { @tempo = chosen }
pub fn set_choirs(count: ChoirCount) { @choirs_wanted = count }

pub fn sing() {
  if @is_singing or studio.tune.melody.is_silent() { return }

  if edit @performance is some(paused) {
    paused.resume(studio.round, @choirs_wanted)
  } else {
    @performance = Performance(studio.round)
  }

  speaker.wake()
  keep_time()
}

// A new line is sung at once, unless the listener has asked for quiet.
pub fn sing_unless_paused() {
  if @performance is none { sing() }
}

pub fn pause() {
  keep_time.stop()
  speaker.hush()
}

pub fn toggle() {
  if @is_singing { pause() } else { sing() }
}

fn stop() {
  pause()
  @performance = none
}

pub fn start_over() {
  stop()
  sing()
}

task stop_when_cleared {
  run while studio.tune.melody.is_silent()

  stop()
}

// After a delay longer than this, as when a laptop sleeps, the choir doesn't rush to catch up.
pub const longest_catch_up = 100ms

action keep_time() {
  restart if running

  // No tick goes by without a cue.
  claim before Performance.advance(_, _, _) {
    speaker.sing called and after Performance.advance returned _ { speaker.sing called }
  }

  // Each cue is what the performance is singing at that moment, and lasts for a tick.
  claim before speaker.sing(cue) {
    @performance is some(sung)
      and cue.chord == sung.chord()
      and cue.choirs == sung.choirs_singing
      and identical(cue.seconds, @tick_seconds)
  }

  await until not speaker.is_waking
  var due = Clock.monotonic()
  while @performance is some(current) {
    speaker.sing(Cue(current, @tick_seconds))

    now = Clock.monotonic()
    if now - due > longest_catch_up { due = now }
    due += 1m / (@tempo * ticks_per_beat)
    await sleep(due - now)
    if edit @performance is some(playing) { playing.advance(studio.round, @choirs_wanted) }
  }
}

// Before the singing begins, every choir that's wanted is on show.
pub type Presence = on_show | joined | next | waiting | absent

pub fn presence_of(choir: Choir) -> Presence {
  joined = @performance?.choirs_singing else 0
  if choir < joined { return :joined }
  if choir >= @choirs_wanted { return :absent }
  if joined == 0 { :on_show } else if choir == joined { :next } else { :waiting }
}
