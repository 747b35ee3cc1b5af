// Keeps the tune in the page's address, so that it survives a reload and can be sent to a friend.
import browser
import router
import widgets/toasts
import ./conductor
import ./entrances { Tune }
import ./melody { Melody }
import ./playhead { Tempo }
import ./scale { Scale }
import ./studio

const draft_key = "draft"
var draft_at_load = Storage.get(:tab, draft_key)

task follow_tune {
  if router.query("line") is some(line) { open(line, router.query("mood"), router.query("tempo")) }
  var written = (studio.tune, conductor.tempo)
  open_draft()
  loop {
    await until (studio.tune, conductor.tempo) != written
    written = (studio.tune, conductor.tempo)
    write_address()

    // A browser limits how often the address may change, and a slider or a held key is faster.
    await sleep(400ms)
  }
}

fn write_address() {
  tune = studio.tune
  router.replace("?line={tune.melody.spelling()}&mood={tune.scale.name}&tempo={conductor.tempo}")
}

// The address may be behind when a reload comes, so the tab also keeps what it ought to say.
task keep_draft {
  restart on router.url, studio.tune, conductor.tempo

  tune = studio.tune
  draft = "{router.url} {tune.melody.spelling()} {tune.scale.name} {conductor.tempo}"
  _ = Storage.set(:tab, draft_key, draft)
}

fn open_draft() {
  draft = @draft_at_load else return
  if draft.split(' ').list() is [address, line, mood, tempo] and address == router.url {
    open(line, mood, tempo)
  }
}

fn open(spelling: Str, mood: Str?, tempo: Str?) {
  melody = Melody.parse(spelling) else {
    toasts.show("The line in that link is damaged, so here's another.", kind: :warning)
    return
  }

  studio.start_with(Tune { melody, scale: Scale.from_name(mood else "") else :bright })
  if tempo?.to_int() is some(number) and Tempo.of(number) is some(chosen) {
    conductor.set_tempo(chosen)
  }
}

pub action copy_link() {
  skip if running

  write_address()
  if await Clipboard.write(window.location.href) {
    toasts.show("The link to your round is copied.", kind: :success)
  } else {
    toasts.show("This browser wouldn't copy it. The address bar has the same link.", kind: :warning)
  }
}
