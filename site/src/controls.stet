// The panel beside the dome.
import browser
import icons { Icon }
import worker
import widgets/toasts
import ./conductor
import ./entrances { Tune }
import ./round { choir_count }
import ./keyboard { KeyboardHelp }
import ./link
import ./playhead { fastest, slowest }
import ./recording { record }
import ./melody { Melody }
import ./scale { Scale }
import ./songbook { Song, improvise }
import ./studio
import ./sweetener { Sweetener }

pub view Controls() {
  <section class="controls" aria-label="Controls">
    <Tools/>
    <Songs/>
    <Moods/>
    <Singing/>
    <Sharing/>
    <KeyboardHelp/>
  </section>
}

fn borrow(tune: Tune) {
  studio.set_tune(tune)
  conductor.sing_unless_paused()
}

view Tools() {
  <fieldset>
    <legend>"Your line"</legend>
    <div class="segmented">
      <button aria-pressed={studio.tool == :draw} on.click={studio.choose_tool(:draw)}>
        <Icon name={icons.feather}/>"Draw"
      </button>
      <button
        aria-pressed={studio.tool == :eraser}
        disabled={studio.is_blank}
        on.click={studio.choose_tool(:eraser)}
      >
        <Icon name={icons.eraser}/>"Erase"
      </button>
      <button
        aria-pressed={studio.tool == :keep}
        disabled={studio.is_blank}
        on.click={studio.choose_tool(:keep)}
      >
        <Icon name={icons.heart}/>"Keep"
      </button>
    </div>
    <button disabled={not studio.can_undo} on.click={studio.undo_change()}>"Undo"</button>
    <button disabled={not studio.can_redo} on.click={studio.redo_change()}>"Redo"</button>
    <button disabled={studio.is_blank} on.click={studio.set_melody(Melody {})}>"Clear"</button>
    <Sweetener/>
  </fieldset>
}

view Songs() {
  <fieldset>
    <legend>"Or borrow one"</legend>
    for song in Song.all {
      <button aria-pressed={studio.tune == song.tune()} on.click={borrow(song.tune())}>
        {song.title}
      </button>
    }
    <button on.click={borrow(Tune { ..studio.tune, melody: improvise(Random.below(1 << 30)) })}>
      <Icon name={icons.sparkles}/>"Surprise me"
    </button>
  </fieldset>
}

view Moods() {
  <fieldset>
    <legend>"Mood"</legend>
    <div class="segmented">
      for mood in Scale.all {
        <button aria-pressed={studio.tune.scale == mood} on.click={studio.set_scale(mood)}>
          {mood.label}
        </button>
      }
    </div>
  </fieldset>
}

view Singing() {
  <fieldset>
    <legend>"The singing"</legend>
    <label>
      "Choirs"
      <input
        type="range"
        aria-label="Choirs"
        min="1"
        max={choir_count}
        value={conductor.choirs_wanted}
        on.input={conductor.set_choirs(value)}
      />
      <span>"{conductor.choirs_wanted}"</span>
    </label>
    <label>
      "Tempo"
      <input
        type="range"
        aria-label="Tempo"
        min={slowest}
        max={fastest}
        value={conductor.tempo}
        on.input={conductor.set_tempo(value)}
      />
      <span>"{conductor.tempo}"</span>
    </label>
    <button disabled={conductor.performance is none} on.click={conductor.start_over()}>
      <Icon name={icons.skip_back}/>"Start again from one choir"
    </button>
  </fieldset>
}

action save_audio() {
  skip if running

  (round, choirs, seconds) = (studio.round, conductor.choirs_wanted, conductor.tick_seconds)
  if await worker.run(() => record(round, choirs, seconds)) is some(bytes) {
    Files.download(File([Uint8Array(bytes)], "forty-voices.wav", type: "audio/wav"))
  } else {
    toasts.show(
      "The recorder couldn't be loaded. Check your connection, and try again.",
      kind: :error,
    )
  }
}

view Sharing() {
  <fieldset>
    <legend>"Share it"</legend>
    <button on.click={link.copy_link()}><Icon name={icons.link}/>"Copy link"</button>
    <button disabled={save_audio.running or studio.is_blank} on.click={save_audio()}>
      <Icon name={icons.download}/>
      if save_audio.running { "Recording…" } else { "Save audio" }
    </button>
  </fieldset>
}
