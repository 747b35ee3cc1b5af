// The panel beside the dome.
import icons { Icon }
import ./melody { Melody }
import ./scale { Scale }
import ./songbook { Song, improvise }
import ./studio

pub view Controls() {
  <section class="controls" aria-label="Controls">
    <Tools/>
    <Songs/>
    <Moods/>
  </section>
}

view Tools() {
  <fieldset>
    <legend>"Your line"</legend>
    <div class="segmented">
      <button aria-pressed={studio.tool == :pen} on.click={studio.choose_tool(:pen)}>
        <Icon name={icons.feather}/>"Draw"
      </button>
      <button aria-pressed={studio.tool == :eraser} on.click={studio.choose_tool(:eraser)}>
        <Icon name={icons.eraser}/>"Erase"
      </button>
    </div>
    <button disabled={not studio.can_undo} on.click={studio.undo_change()}>"Undo"</button>
    <button disabled={not studio.can_redo} on.click={studio.redo_change()}>"Redo"</button>
    <button disabled={studio.tune.melody.is_silent()} on.click={studio.set_melody(Melody {})}>
      "Clear"
    </button>
  </fieldset>
}

view Songs() {
  <fieldset>
    <legend>"Or borrow one"</legend>
    for song in Song.all {
      <button aria-pressed={studio.tune == song.tune()} on.click={studio.set_tune(song.tune())}>
        {song.title}
      </button>
    }
    <button on.click={studio.set_melody(improvise(Random.below(1 << 30)))}>
      <Icon name={icons.sparkles}/>"Surprise me"
    </button>
  </fieldset>
}

view Moods() {
  <fieldset>
    <legend>"Mood"</legend>
    <div class="segmented">
      for mood in Scale.all {
        <button aria-pressed={studio.tune.scale == mood} on.click={studio.set_scale(mood)}>
          {mood.label}
        </button>
      }
    </div>
  </fieldset>
}
