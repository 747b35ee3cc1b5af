// Connects the synthesizer to the browser's audio.
import browser
import sound
import ./synth { Cue, Synth }
import ./vowels { sample_rate }

pub type Status = not_ready | ready | unavailable

// With no audio device, a browser may never answer, and the round then goes on in silence.
const longest_waking = 5s

pub var status = Status.not_ready
pub live is_waking = @status == :not_ready or wake.running

var audio: AudioContext? = none
var unsent_cue: Cue? = none

// A browser allows sound only after a click or a key press, so call this from a handler.
pub action wake() {
  overlap if running

  hush.stop()
  if @audio is none {
    @status = :not_ready
    @audio = AudioContext(sample_rate: sample_rate, latency_hint: :balanced) catch _ {
      @status = :unavailable
      return
    }
  }

  context = @audio else return
  await race(() => await context.resume(), () => await sleep(longest_waking)) catch _ { give_up() }
}

// The fault may pass, as when the connection was down, so the next `wake` starts afresh.
action give_up() {
  overlap if running

  @status = :unavailable
  context = @audio.take() else return
  await context.close() catch _ { return }
}

pub fn sing(cue: Cue) { @unsent_cue = cue }

// Lets the echo die away, and then gives the processor a rest.
pub action hush() {
  restart if running

  sing(Cue.rest(0.0))
  await sleep(5s)
  context = @audio else return
  await context.suspend() catch _ { give_up() }
}

task send_cues {
  run while @audio is not none

  context = @audio else return
  var (node, synth) = await sound.keep(context, () => Synth(), Synth.fill, channels: 2) else {
    give_up()
    return
  }

  node.connect(context.destination)
  @status = :ready
  loop {
    await until @unsent_cue is not none
    cue = @unsent_cue.take() else continue
    await synth.run((edit it) => it.schedule(cue))
  }
}
