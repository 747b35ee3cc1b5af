// The bugs that plant_bugs.mjs plants. Each replaces one piece of a file in site/src, and is caught
// by `stet prove`, by a file of tests, or by a script in test/.
export const bugs = [
  // Between the proved notes and the ear.
  { title: "the last choir sings a semitone sharp",
    file: "synth.stet", caughtBy: ["prove", "synth.tests"],
    from: "seat.singer.sing(tone, level)",
    to: "seat.singer.sing(voices.Tone { ..tone, pitch: min(tone.pitch + voice / 35, 84) }, level)" },
  { title: "the singers get a cue only on whole beats",
    file: "player.stet", caughtBy: ["prove", "listen.mjs"],
    from: "if playhead.step() {",
    to: "if playhead.step() and playhead.performance.now % 2 == 0 {" },
  { title: "a recording shares the power among one choir",
    file: "recording.stet", caughtBy: ["prove", "recording.tests"],
    from: "Cue.for_chord(chord, choirs)",
    to: "Cue.for_chord(chord, 1)" },
  { title: "one choir is saved, however many are wanted",
    file: "controls.stet", caughtBy: ["recording.tests"],
    from: "record(round, choirs, seconds)",
    to: "record(round, min(choirs, 1), seconds)" },
  { title: "the player cues the first note again and again",
    file: "player.stet", caughtBy: ["prove"],
    from: "@synth.begin(Cue(playhead.performance,",
    to: "@synth.begin(Cue(Playhead(playhead.plan).performance," },
  { title: "the playhead ignores a new tempo",
    file: "playhead.stet", caughtBy: ["prove", "playhead.tests"],
    from: "  @tempo = @plan.tempo\n",
    to: "" },

  // In the helpers that the rules rest on.
  { title: "the top of the scale is a semitone flat",
    file: "scale.stet", caughtBy: ["prove"],
    from: "@home + octave",
    to: "@home - Int(step > 12) + octave" },
  { title: "the Ancient mood has a major seventh",
    file: "scale.stet", caughtBy: ["prove"],
    from: "[0, 2, 3, 5, 7, 9, 10]",
    to: "[0, 2, 3, 5, 7, 9, 11]" },
  { title: "a tritone doesn't clash",
    file: "scale.stet", caughtBy: ["prove"],
    from: "2 | 6 | 10",
    to: "2 | 10" },
  { title: "clashes are judged in the Bright mood",
    file: "entrances.stet", caughtBy: ["prove"],
    from: "is_clash(@scale.pitch(step_a), @scale.pitch(step_b))",
    to: "is_clash(Scale.bright.pitch(step_a), Scale.bright.pitch(step_b))" },
  { title: "the beat after a taken one isn't available",
    file: "entrances.stet", caughtBy: ["prove"],
    from: "other => other.delay != entrance.delay",
    to: "other => not (0 <= entrance.delay - other.delay <= 1)" },
  { title: "a delay is counted in half beats",
    file: "entrances.stet", caughtBy: ["prove"],
    from: "tick - entrance.delay * ticks_per_beat",
    to: "tick - entrance.delay * ticks_per_beat / 2" },
  { title: "an octave is seven steps in the Open mood too",
    file: "voices.stet", caughtBy: ["prove"],
    from: "tune.scale.steps_per_octave()",
    to: "7" },
  { title: "a long note is begun again on every tick",
    file: "melody.stet", caughtBy: ["prove"],
    from: "place == 0 or",
    to: "place >= 0 or" },

  // In the page's wiring.
  { title: "the map's shifts are labeled backward",
    file: "ranking.stet", caughtBy: ["ranking.tests"],
    from: "x={left_of(shift) +",
    to: "x={left_of(-shift) +" },
  { title: "the map's delays are labeled one too high",
    file: "ranking.stet", caughtBy: ["ranking.tests"],
    from: "\"{delay}\"",
    to: "\"{delay + 1}\"" },
  { title: "the best entrance is colored as the harshest",
    file: "ranking.stet", caughtBy: ["ranking.tests"],
    from: "\"{harshness}%\"",
    to: "\"{100 - harshness}%\"" },
  { title: "a live cue shares the power among one choir",
    file: "synth.stet", caughtBy: ["prove"],
    from: "choirs: performance.choirs_singing,",
    to: "choirs: 1," },
  { title: "a redrawn line is never sung",
    file: "conductor.stet", caughtBy: ["prove", "interrupt.mjs"],
    from: "    guess.plan = @plan\n",
    to: "" },
  { title: "a choir that's sent away is shown as waiting",
    file: "conductor.stet", caughtBy: ["conductor.tests"],
    from: "choir >= @choirs_wanted",
    to: "choir > @choirs_wanted" },
  { title: "a borrowed song isn't sung",
    file: "controls.stet", caughtBy: ["controls.tests"],
    from: "  conductor.sing_unless_paused()\n",
    to: "" },
  { title: "a borrowed song leaves its mood behind",
    file: "controls.stet", caughtBy: ["controls.tests"],
    from: "studio.set_tune(tune)",
    to: "studio.set_melody(tune.melody)" },
  { title: "every surprise is the same",
    file: "controls.stet", caughtBy: ["controls.tests"],
    from: "Random.below(1 << 30)",
    to: "Random.below(1)" },
  { title: "an undo leaves the stroke going",
    file: "studio.stet", caughtBy: ["prove", "dome.tests"],
    from: "    cancel_stroke()\n  } else {",
    to: "    _ = @history.can_undo()\n  } else {" },
  { title: "the right button draws",
    file: "dome.stet", caughtBy: ["dome.tests"],
    from: "event.button != 0 or ",
    to: "" },

  // In the timing, the singing and the file.
  { title: "the page's clock moves the sound",
    file: "player.stet", caughtBy: ["prove", "stalls.mjs"],
    from: "playhead.plan = given.plan",
    to: "playhead = copy given" },
  { title: "the speaker drops an order to stop",
    file: "speaker.stet", caughtBy: ["interrupt.mjs"],
    from: "if @status == :ready {",
    to: "if @status == :ready and order is not :stop {" },
  { title: "a pause goes by the picture, and not by the sound",
    file: "conductor.stet", caughtBy: ["interrupt.mjs"],
    from: "if await speaker.reply() is some(heard) { @playhead = heard }",
    to: "_ = await speaker.reply()" },
  { title: "the picture doesn't follow the sound",
    file: "conductor.stet", caughtBy: ["watch.mjs"],
    from: "current = await speaker.reply() else guess",
    to: "current = (await speaker.reply()).map(_ => copy guess) else guess" },
  { title: "the beam sweeps from the start of a tick that it hears of late",
    file: "beam.stet", caughtBy: ["watch.mjs"],
    from: "playhead.time_into_tick()",
    to: "playhead.time_into_tick() / 100" },
  { title: "the beam waits for a slow frame, and stays behind",
    file: "beam.stet", caughtBy: ["watch.mjs"],
    from: "sweep.start_time = window.performance.now() - F64(sung.ms())",
    to: "sweep.current_time = sung.ms()" },
  { title: "a pause skips to the next beat",
    file: "performance.stet", caughtBy: ["prove"],
    from: "@now -= @now % ticks_per_beat",
    to: "@now = place_of(@now + @now % ticks_per_beat)" },
  { title: "a pause ends with a beat of the old line",
    file: "playhead.stet", caughtBy: ["prove", "conductor.tests"],
    from: "@performance.resume(plan.round,",
    to: "@performance.resume(copy @performance.round," },
  { title: "a tick lasts twice as long",
    file: "playhead.stet", caughtBy: ["prove", "playhead.tests"],
    from: "60 * sample_rate",
    to: "120 * sample_rate" },
  { title: "each tick is rounded up to a whole sample",
    file: "playhead.stet", caughtBy: ["prove", "playhead.tests"],
    from: "@progress += @tempo - whole_tick",
    to: "@progress = 0" },
  { title: "a singer slides too slowly to reach a short note",
    file: "singer.stet", caughtBy: ["singer.tests"],
    from: "glide_seconds = 0.025",
    to: "glide_seconds = 0.06" },
  { title: "a singer sings on through a short rest",
    file: "singer.stet", caughtBy: ["singer.tests"],
    from: "/ swell_samples",
    to: "/ swell_samples / if @wanted_level == 0.0 { 3.0 } else { 1.0 }" },
  { title: "a singer slides up to a note after a rest",
    file: "singer.stet", caughtBy: ["singer.tests"],
    from: "if @wanted_level == 0.0 { @pitch",
    to: "if @wanted_level < 0.0 { @pitch" },
  { title: "a long note's syllable is sung again on every tick",
    file: "singer.stet", caughtBy: ["singer.tests"],
    from: "if tone.starts_note {",
    to: "if tone.starts_note or level > 0.0 {" },
  { title: "the round doesn't swell",
    file: "volume.stet", caughtBy: ["volume.tests"],
    from: "F64(choirs + 6) / 14.0",
    to: "F64(15 - choirs) / 14.0" },
  { title: "a recording ends as soon as the last choir joins",
    file: "recording.stet", caughtBy: ["recording.tests"],
    from: "ticks_together < ticks_per_lap",
    to: "ticks_together < 1" },
  { title: "a recording is too loud for its 16 bits",
    file: "recording.stet", caughtBy: ["recording.tests"],
    from: "32767.0",
    to: "40000.0" },
  { title: "a recording's header says 8 bits",
    file: "recording.stet", caughtBy: ["recording.tests"],
    from: "8 * bytes_per_sample",
    to: "8" },

  // In sweetening and keeping.
  { title: "the chart is read a step too low",
    file: "entrances.stet", caughtBy: ["prove", "entrances.tests"],
    from: "total += chart[tick][step + widest_shift]",
    to: "total += chart[tick][max(step + widest_shift - 1, 0)]" },
  { title: "the total leaves out the last choir",
    file: "round.stet", caughtBy: ["prove", "round.tests"],
    from: "for choir in 0..choirs {",
    to: "for choir in 0..choirs - 1 {" },
  { title: "Sweeten works for eight choirs, however many are wanted",
    file: "sweetening.stet", caughtBy: ["prove", "sweetening.tests"],
    from: "melody }).total(choirs)",
    to: "melody }).total(max(choirs, 8))" },
  { title: "Sweeten moves a note by two steps",
    file: "sweetening.stet", caughtBy: ["prove", "sweetening.tests"],
    from: "..=note.step + 1",
    to: "..=note.step + 2" },
  { title: "Sweeten flattens a climb",
    file: "sweetening.stet", caughtBy: ["prove", "sweetening.tests"],
    from: "if was_slope and",
    to: "if was_slope and direction == :down and" },
  { title: "Sweeten lets a descent turn back",
    file: "sweetening.stet", caughtBy: ["prove", "sweetening.tests"],
    from: "if not goes_on(moved,",
    to: "if direction == :up and not goes_on(moved," },
  { title: "Sweeten moves a note whose first half beat is free",
    file: "sketch.stet", caughtBy: ["prove", "sweetening.tests"],
    from: "@kept[note.start..note.start + note.ticks].has(true)",
    to: "@kept[note.start]" },
  { title: "Sweeten gives a tie to the higher step",
    file: "sweetening.stet", caughtBy: ["sweetening.tests"],
    from: "for height in note.step - 1..=note.step + 1",
    to: "for height in [note.step + 1, note.step, note.step - 1]" },
  { title: "Sweeten never puts a note back",
    file: "sweetening.stet", caughtBy: ["sweetening.tests"],
    from: "if current.steps[note.start] == step {",
    to: "if current.steps[note.start] == step or step == note.step {" },
  { title: "Sweeten takes too long, for want of the chart",
    file: "entrances.stet", caughtBy: ["sweeten.mjs"],
    from: "clashes: @look_up_clashes(entrance, chart)",
    to: "clashes: @count_clashes(entrance, singing)" },
  { title: "Sweeten's answer outlasts a stroke",
    file: "sweetener.stet", caughtBy: ["sweetener.tests"],
    from: "studio.stroke is not none or ",
    to: "" },
  { title: "a borrowed song stays kept where its notes are the same",
    file: "studio.stet", caughtBy: ["studio.tests"],
    from: "it = Sketch(next)",
    to: "it = Sketch.parse(next, it.kept_spelling()) else Sketch(next)" },

  // In picking a choir.
  { title: "a pick gives four times the level, and not the power",
    file: "synth.stet", caughtBy: ["prove", "synth.tests"],
    from: "choir_of(voice), cue.choirs, cue.picked).sqrt()",
    to: "choir_of(voice), cue.choirs, cue.picked)" },
  { title: "a pick adds power, and takes none from the others",
    file: "volume.stet", caughtBy: ["prove", "synth.tests"],
    from: "F64(picked_weight + choirs - 1)",
    to: "F64(choirs)" },
  { title: "a pick counts before its choir has joined",
    file: "volume.stet", caughtBy: ["prove", "player.tests"],
    from: "if chosen >= choirs or",
    to: "if chosen > choirs or" },
  { title: "a pick clicks",
    file: "synth.stet", caughtBy: ["synth.tests"],
    from: "if seat.singer.is_silent() {",
    to: "if seat.singer.is_silent() or gain > 1.0 {" },
  { title: "a pick is heard in the middle of a beat",
    file: "playhead.stet", caughtBy: ["prove", "player.tests"],
    from: "if @performance.is_on_beat() { @picked = @plan.picked }",
    to: "@picked = @plan.picked" },
  { title: "a pick never reaches the player",
    file: "conductor.stet", caughtBy: ["prove", "pick.mjs"],
    from: "picked: pick.picked",
    to: "picked: pick.picked.map(_ => 7)" },
  { title: "a pick of choir I takes over the map",
    file: "spotlight.stet", caughtBy: ["ranking.tests"],
    from: "Choir = @chooser else",
    to: "Choir = pick.picked else" },

  // In presses, taps and keys.
  { title: "an undo during a stroke takes the one before it too",
    file: "studio.stet", caughtBy: ["prove", "dome.tests"],
    from: "    cancel_stroke()\n  } else {",
    to: "    cancel_stroke()\n    undo_change()\n  } else {" },
  { title: "Keep stays in hand on a blank ceiling",
    file: "easel.stet", caughtBy: ["prove", "studio.tests"],
    from: "is_blank() { @tool = :draw }",
    to: "is_blank() and @tool == :eraser { @tool = :draw }" },
  { title: "a toast swallows Escape during a stroke",
    file: "dome.stet", caughtBy: ["dome.tests"],
    from: "capture: true",
    to: "capture: false" },
  { title: "a tapped square outlasts a new mood",
    file: "spotlight.stet", caughtBy: ["ranking.tests"],
    from: "restart on @choir, studio.tune",
    to: "restart on @choir, studio.tune.melody" },
  { title: "a drag puts a tapped square away",
    file: "spotlight.stet", caughtBy: ["ranking.tests"],
    from: "tap_reach = 15.0",
    to: "tap_reach = 1500.0" },

  // In the styles.
  { title: "a choir's row shrinks from under a press",
    file: "choirs.css", caughtBy: ["choirs.tests"],
    from: "button.numeral { scale: none }\n",
    to: "" },
  { title: "the beam makes scroll bars",
    file: "dome.css", caughtBy: ["app.tests"],
    from: "  overflow: clip;\n",
    to: "" },
  { title: "the beam gets in the way of drawing",
    file: "beam.css", caughtBy: ["conductor.tests"],
    from: "pointer-events: none; ",
    to: "" },
  { title: "a choir's line shows before its turn",
    file: "lines.css", caughtBy: ["listen.mjs"],
    from: ".line.waiting, .line.absent",
    to: ".line.absent" },
  { title: "a choir's line is hidden when it joins",
    file: "lines.css", caughtBy: ["listen.mjs"],
    from: ".line.waiting,",
    to: ".line.waiting, .line.joined," },
];
