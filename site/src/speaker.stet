// Connects the player to the browser's audio.
import browser
import sound
import ./player { Order, Player }
import ./playhead { Playhead }
import ./vowels { sample_rate }

pub type Status = not_ready | ready | unavailable

// With no audio device, a browser may never answer, and the round then goes on in silence.
const longest_waking = 5s

pub var status = Status.not_ready
pub live is_waking = @status == :not_ready or wake.running

var audio: AudioContext? = none
var unanswered: List<Order> = []
var answer: Playhead? = none

// A browser allows sound only after a click or a key press, so call this from a handler.
pub action wake() {
  overlap if running

  doze.stop()
  if @audio is none {
    @status = :not_ready
    @audio = AudioContext(sample_rate: sample_rate, latency_hint: :balanced) catch _ {
      @status = :unavailable
      return
    }
  }

  context = @audio else return
  await race(() => await context.resume(), () => await sleep(longest_waking)) catch _ { give_up() }
}

// The fault may pass, as when the connection was down, so the next `wake` starts afresh.
action give_up() {
  overlap if running

  (@status, @unanswered, @answer) = (:unavailable, [], none)
  context = @audio.take() else return
  await context.close() catch _ { return }
}

pub fn tell(order: Order) {
  if @status == :ready { @unanswered.push(order) }
}

// Waits to hear where the sound had got to at the latest order. It's none if there was no sound.
pub fn reply() -> Playhead? {
  await until @unanswered.is_empty()
  @answer
}

// Lets the echo die away, and then gives the processor a rest.
pub action doze() {
  restart if running

  await sleep(5s)
  context = @audio else return
  await context.suspend() catch _ { give_up() }
}

task send_orders {
  run while @audio is not none

  context = @audio else return
  var (node, player) = await sound.keep(context, () => Player(), Player.fill, channels: 2) else {
    give_up()
    return
  }

  node.connect(context.destination)
  @status = :ready
  loop {
    await until not @unanswered.is_empty()
    order = @unanswered[0]
    @answer = await player.run((edit it) => it.obey(order))
    _ = @unanswered.remove(0)
  }
}
