// Keeps the tune in the page's address, so that it survives a reload and can be sent to a friend.
import browser
import router
import widgets/toasts
import ./conductor
import ./entrances { Tune }
import ./melody { Melody }
import ./playhead { Tempo }
import ./round { ChoirCount, choir_count }
import ./scale { Scale }
import ./sketch { Sketch }
import ./studio

const draft_key = "draft"
var draft_at_load = Storage.get(:tab, draft_key)

// All that a link carries.
live contents = (
  studio.tune.melody.spelling(),
  studio.tune.scale.name,
  conductor.tempo,
  conductor.choirs_wanted,
  studio.sketch.kept_spelling(),
)

task follow_tune {
  if router.query("line") is some(line) {
    open(
      line,
      router.query("mood"),
      router.query("tempo"),
      router.query("choirs"),
      router.query("kept"),
    )
  }

  var written = @contents
  open_draft()
  loop {
    await until @contents != written
    written = @contents
    write_address()

    // A browser limits how often the address may change, and a slider or a held key is faster.
    await sleep(400ms)
  }
}

fn write_address() {
  (line, mood, tempo, choirs, kept) = @contents
  router.replace("?line={line}&mood={mood}&tempo={tempo}&choirs={choirs}&kept={kept}")
}

// The address may be behind when a reload comes, so the tab also keeps what it ought to say.
task keep_draft {
  restart on router.url, @contents

  (line, mood, tempo, choirs, kept) = @contents
  _ = Storage.set(:tab, draft_key, "{router.url} {line} {mood} {tempo} {choirs} {kept}")
}

// A draft from an older version of the page ends at the tempo.
fn open_draft() {
  draft = @draft_at_load else return
  parts = draft.split(' ').list()
  if parts is [address, line, mood, tempo, ..] and address == router.url {
    open(line, mood, tempo, parts.get(4), parts.get(5))
  }
}

fn open(spelling: Str, mood: Str?, tempo: Str?, choirs: Str?, kept: Str?) {
  melody = Melody.parse(spelling) else {
    toasts.show("The line in that link is damaged, so here's another.", kind: :warning)
    return
  }

  tune = Tune { melody, scale: Scale.from_name(mood else "") else :bright }
  studio.start_with(Sketch.parse(tune, kept else "") else Sketch(tune))
  conductor.set_choirs(ChoirCount.of(choirs?.to_int() else choir_count) else choir_count)
  if tempo?.to_int() is some(number) and Tempo.of(number) is some(chosen) {
    conductor.set_tempo(chosen)
  }
}

pub action copy_link() {
  skip if running

  write_address()
  if await Clipboard.write(window.location.href) {
    toasts.show("The link to your round is copied.", kind: :success)
  } else {
    toasts.show("This browser wouldn't copy it. The address bar has the same link.", kind: :warning)
  }
}
