// Keeps the tune in the page's address, so that it survives a reload and can be sent to a friend.
import browser
import router
import widgets/toasts
import ./conductor
import ./entrances { Tune }
import ./melody { Melody }
import ./playhead { Tempo }
import ./round { ChoirCount, choir_count }
import ./scale { Scale }
import ./sketch { Sketch }
import ./studio

// What a link carries, by the names that the address uses. A draft has no names and goes by this
// order, so a new setting comes last. It also needs a row in `spelling_of`, and a line in `open`.
type Setting = line | mood | tempo | choirs | kept

// An old link or a damaged one may lack any setting, or misspell it.
type Link { spellings: Map<Setting, Text> }

fn Link.new(spell: fn(Setting) -> Text?) -> Link {
  var spellings = Map<Setting, Text>()
  for setting in Setting.all {
    if spell(setting) is some(spelling) { spellings[setting] = spelling }
  }

  Link { spellings }
}

fn Link.get(self, setting: Setting) -> Str { @spellings.get(setting) else "" }

fn spelling_of(setting: Setting) -> Text {
  match setting {
    :line => studio.tune.melody.spelling()
    :mood => studio.tune.scale.name
    :tempo => "{conductor.tempo}"
    :choirs => "{conductor.choirs_wanted}"
    :kept => studio.sketch.kept_spelling()
  }
}

fn open(link: Link) {
  melody = Melody.parse(link.get(:line)) else {
    toasts.show("The line in that link is damaged, so here's another.", kind: :warning)
    return
  }

  tune = Tune { melody, scale: Scale.from_name(link.get(:mood)) else :bright }
  studio.start_with(Sketch.parse(tune, link.get(:kept)) else Sketch(tune))
  conductor.set_choirs(ChoirCount.of(link.get(:choirs).to_int() else choir_count) else choir_count)
  if link.get(:tempo).to_int() is some(number) and Tempo.of(number) is some(chosen) {
    conductor.set_tempo(chosen)
  }
}

// The link to the page as it is now.
live current = Link(setting => spelling_of(setting))

task follow_tune {
  address = Link(setting => router.query(setting.name))
  if address.spellings.has(:line) { open(address) }

  var written = @current
  open_draft()
  loop {
    await until @current != written
    written = @current
    write_address()

    // A browser limits how often the address may change, and a slider or a held key is faster.
    await sleep(400ms)
  }
}

fn write_address() {
  query = @current.spellings.map((setting, spelling) => "{setting.name}={spelling}").join("&")
  router.replace(safe_href("?{query}") else panic("a query is always a safe address"))
}

const draft_key = "draft"
var draft_at_load = Storage.get(:tab, draft_key)

// The address may be behind when a reload comes, so the tab also keeps what it ought to say.
task keep_draft {
  restart on router.url, @current

  _ = Storage.set(:tab, draft_key, "{router.url} {@current.spellings.values().join(" ")}")
}

// A draft from an older version of the page ends at the tempo.
fn open_draft() {
  draft = @draft_at_load else return
  (address, some(rest)) = draft.cut(' ') else return
  words = rest.split(' ').list()
  link = Link(setting => words.get(Int(setting)))
  if address == router.url and link.spellings.has(:tempo) { open(link) }
}

pub action copy_link() {
  skip if running

  write_address()
  if await Clipboard.write(window.location.href) {
    toasts.show("The link to your round is copied.", kind: :success)
  } else {
    toasts.show("This browser wouldn't copy it. The address bar has the same link.", kind: :warning)
  }
}
