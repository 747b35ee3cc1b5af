import widgets/toasts
import ./keyboard
import ./choirs { Choirs }
import ./controls { Controls }
import ./dome { Dome }
import ./conductor
import ./performance { Performance }
import ./player { Player }
import ./playhead { Playhead }
import ./recording
import ./speaker
import ./synth { Synth }

// Every note that's played comes from the player, whose claims say which those are, and only the
// conductor gives it orders.
claim never uses Synth.begin except [Player.obey, Player.fill, recording.record]
claim never uses speaker.tell except [conductor.keep_time, conductor.fall_silent]

// Only the code that sings each tick, or follows it, may move on to the next.
claim never uses Performance.advance except [Player.fill, conductor.keep_time, recording.record]

view Page() {
  <main class="dark" on.keydown={keyboard.press_on_page(event)}>
    <header>
      <h1>"One Line, " <em>"Forty Voices"</em></h1>
      <p>
        "Draw a line around the dome. Eight choirs sing it back as a round, each coming in where it clashes least."
      </p>
    </header>
    <div class="stage"><Dome/></div>
    <Controls/>
    <Choirs/>
    <toasts.ToastList/>
  </main>
}
