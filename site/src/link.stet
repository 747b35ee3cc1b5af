// Keeps the tune in the page's address, so that it survives a reload and can be sent to a friend.
import browser
import router
import widgets/toasts
import ./conductor { Tempo }
import ./entrances { Tune }
import ./melody { Melody }
import ./scale { Scale }
import ./studio

task follow_tune {
  open_link()
  var written = (studio.tune, conductor.tempo)
  loop {
    await until (studio.tune, conductor.tempo) != written
    written = (studio.tune, conductor.tempo)
    write_address()

    // A browser limits how often the address may change, and a slider or a held key is faster.
    await sleep(400ms)
  }
}

fn write_address() {
  tune = studio.tune
  router.replace("?line={tune.melody.spelling()}&mood={tune.scale.name}&tempo={conductor.tempo}")
}

fn open_link() {
  spelling = router.query("line") else return
  melody = Melody.parse(spelling) else {
    toasts.show("The line in that link is damaged, so here's another.", kind: :warning)
    return
  }

  studio.start_with(Tune {
    melody,
    scale: Scale.from_name(router.query("mood") else "") else :bright,
  })

  if router.query("tempo")?.to_int() is some(number) and Tempo.of(number) is some(tempo) {
    conductor.set_tempo(tempo)
  }
}

pub action copy_link() {
  skip if running

  write_address()
  if await Clipboard.write(window.location.href) {
    toasts.show("The link to your round is copied.", kind: :success)
  } else {
    toasts.show("This browser wouldn't copy it. The address bar has the same link.", kind: :warning)
  }
}
