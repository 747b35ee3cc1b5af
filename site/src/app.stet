import widgets/toasts
import ./keyboard
import ./choirs { Choirs }
import ./controls { Controls }
import ./dome { Dome }
import ./conductor
import ./performance { Performance }
import ./recording
import ./speaker

// Every note that's played comes from the conductor, whose claims say which those are.
claim never uses speaker.sing except [conductor.keep_time, speaker.hush]

// Only the code that sings each tick may move on to the next.
claim never uses Performance.advance except [conductor.keep_time, recording.record]

view Page() {
  <main class="dark" on.keydown={keyboard.press_on_page(event)}>
    <header>
      <h1>"One Line, " <em>"Forty Voices"</em></h1>
      <p>
        "Draw a line around the dome. Eight choirs sing it back as a round, each coming in where it clashes least."
      </p>
    </header>
    <div class="stage"><Dome/></div>
    <Controls/>
    <Choirs/>
    <toasts.ToastList/>
  </main>
}
