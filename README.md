# One Line, Forty Voices

Draw a melody around a dome, and eight synthesized choirs of five sing it back as a round. Each
comes in where it clashes least with those already singing. You needn't read music.

    stet run --watch    # serves the page on port 8080
    stet release        # writes the site to site/dist

It's written in Stet, whose pages are experimental, and has been tried only in Chromium. The sound
needs https or localhost. Elsewhere the page says so, and plays silently. It does the same if the
synthesizer can't be loaded, and tries again at the next Sing.

## Using it

- **Press Sing,** or **drag around the dome** to draw: outward is higher, and time runs clockwise.
  Erase leaves a rest. You can also borrow a tune, or draw with the arrow keys. Up, Down and
  Backspace change just the half beat at the cursor, even in a longer note.
- **A blank ceiling is always ready to draw on.** A finished change, an Undo or a Redo that leaves it
  blank chooses Draw, and Erase and Keep are disabled until there's a line. Draw then stays chosen.
- **Redraw while they sing.** When you let go, the entrances are chosen again, and on the next whole
  beat every choir moves to its new place in the new line.
- **Escape or Undo abandons a stroke,** by finger, pen or mouse, as does a touch that the system
  cancels. Undo then takes back nothing else. Any other interruption keeps what you've drawn.
- **Pause,** and Sing goes on from the start of the beat that was cut short.
- **Pick a choir,** by pressing anywhere in its row, to hear it sing out and to see a map of every
  entrance that it tried. Point at a square, with the mouse or the arrow keys, or tap it, to see
  where it would have clashed.
- **A tapped square stays shown** until you tap it again or tap anything else, point at another, or
  the map turns to another choir, line or mood. A swipe, a drag and a mouse's click aren't taps, and
  a pen points as a mouse does.
- **Sweeten** mends a line that clashes, and **Keep** protects the notes that you love from it.
- **Copy link** shares the line, the mood, the tempo, the number of choirs and what's kept. **Save
  audio** makes a WAV file of a whole performance.

## Picking a choir

- **The picked choir is turned up and the others down,** so that each of its singers has four times
  the power (6 dB more) of any other, and all together have what they had before. The balance goes
  by how many choirs have joined, whether or not they're resting. Nothing else in the sound changes.
  Voices in unison swell and fade against each other, as they always have, so in any one beat the
  ratio that's measured can be well above or below four.
- **The sound is as if none were picked** until that choir has joined, while it's the only one that
  has, and once the Choirs slider has sent it away.
- **Picking, unpicking or picking another** fades in from the next whole beat, and neither starts nor
  stops the singing. Pointing at the map, or tapping it, doesn't affect the sound.
- **Choir I** stands out on the dome when it's picked, with no clashes to mark. It had no entrance to
  choose, so the map, and pointing at it, behave as if none were picked.
- **The pick lasts** until it's pressed again, another is picked or the ceiling is blank. Undo, links
  and reloads don't carry it, and Save audio ignores it.

## Sweetening and keeping

The *total*, beside Sweeten, adds up the Clashes column for as many choirs as the slider asks for.

- **Sweeten** works on the notes as they are when it's pressed, and finishes a stroke that's under
  way. A move puts one whole note at most a step from where it was then. Notes that touch may become
  level, but never change places, and no climb or descent is flattened altogether. It makes the move
  that lowers the total most, until none does. A tie goes to the earlier note, then the lower height.
- **Its answer** comes within three seconds, as one change, and neither starts nor stops the singing.
  It's dropped if a stroke begins first, or if the line, the mood, the number of choirs or what's
  kept changes, even if that's changed back. If its script can't be loaded, the page says so.
- **The page says how the total fell,** and marks in dashes where the moved notes were, until the
  line, the mood or the number of choirs changes. That stays through a second press that finds
  nothing better. "Nothing better" goes at those changes too, and also when a note is kept or freed.
- **Keep** a note by tapping at its angle, or with K at the keyboard's cursor. If any of it was kept,
  that frees it all. Each kept half beat wears a heart, and Sweeten never moves a note that has one.
  Keeping can be undone, and doesn't affect the sound.
- **Drawing or erasing** frees just the half beats that it changes. Clear, borrowing a tune and
  Surprise me free them all, and a new mood frees none.
- **A link** whose number of choirs is missing or damaged opens with eight. If what's kept is missing
  or damaged, or includes a rest, nothing is kept.

## Keeping time

The browser's audio thread counts out the round by itself, and the picture follows it.

- **A stall of the page doesn't reach the sound.** Through one of up to 300 ms, at any tempo, each
  half beat is heard within 20 ms of when it's due, once and in order. The choir sings on through a
  longer one too. If the sound itself stops, as when a laptop sleeps, it goes on from where it had
  got to, and doesn't rush.
- **The beam, the mouths and the caption** are within 100 ms of the sound, apart from the audio
  device's own delay, and catch up after a stall. The button and the caption answer Sing at once,
  even while the sound loads or the device is waking. With no sound to follow, the picture goes by
  the page's clock.
- **A new line, mood, pick or number of choirs** is heard from the next whole beat. On a busy page,
  if that beat is under 400 ms away, it may be the one after. A new tempo holds by then too, and
  usually from the next half beat.
- **After Pause, Clear or starting again,** no later note is heard, though the echo dies away. A
  button that's pressed during a stall acts when the stall ends.

## What the brief left open

- The line is 16 beats long and nine steps high, and its shortest note is half a beat.
- The five voices of a choir share an entrance, and sing it in three octaves.
- An entrance is a delay of 1 to 15 beats, and a shift of up to three steps either way (two in the
  five-note Open mood). It's *available* if no earlier choir has that delay.
- A *clash* is half a beat in which two choirs are a second, a seventh or a tritone apart, in any
  octave. A tie goes to the shorter delay, then the smaller shift, and then the lower one.
- Live, each singer gets quieter as more choirs join. In a saved file, each sings at its final level
  throughout, so the opening is softer.
- A reload keeps all that a link does, but not what could be undone. Once the tab is closed, only
  its address has the line.

## The rules that it keeps

The proofs cover every line and mood. Most are about what each synthesized singer is told to sing,
and when. For all the rules, these three things are only tested:

- **The sound itself:** that each singer reaches the pitch and the volume that it's told to, even in
  the shortest note, and does so with no click.
- **The page:** that a stroke, a tap or a button makes the right change, and that the page shows the
  right thing at the right time. Links are only tested too, as is what Undo and Redo bring back.
- **The way from the page to the synthesizer:** that a change, a pick or a pause gets there, as it
  was made and promptly. Also that the page waits for the sound to begin, and learns where it
  stopped.

| Rule | Proved | Only tested |
|-|-|-|
| Every voice sings the same steps and lengths, shifted as a whole | Each voice that has joined is told to sing the line's own notes and rests, at one delay, shift and octave, until the line or the mood changes. At a pause, all are told to be silent. Going on from it skips nothing, and repeats at most the beat that was cut short (voices.stet, performance.stet, playhead.stet, player.stet, synth.stet) | |
| Each new choir takes the available entrance with the fewest clashes | No available entrance clashes less with the earlier choirs, whether that's counted by choirs or by voices. No two choirs share a delay, and none clashes with itself. The ranking has every available entrance, in order (round.stet, harmony.stet, entrances.stet) | How ties go |
| All entrances fall on whole beats | The singing begins on a whole beat. At a steady tempo, no half beat is late, skipped or repeated. Choirs join, leave and take up a new line only on a whole beat, and each joins just when its copy begins. All forty voices move on together (performance.stet, playhead.stet, player.stet, synth.stet) | That the beat holds at the moment when the tempo changes. That the browser plays on while the page is stalled |
| Adding voices never overloads the volume | No sample from the synthesizer overloads, because a limiter checks each one as it's played. The voices' shares of the power never add up to more than a fixed amount, live or saved, with a pick or without (synth.stet, volume.stet) | That the choir is loud enough. That three sample lines don't need the limiter with no pick. It does catch a few peaks on other lines, and a pick can raise the peaks by about a tenth |
| The picked choir sings out | Once it and another have joined, its share of the power is exactly four times that of each other choir, and at least one and a half times what it would be with no pick. Rests don't change the shares. The synthesizer takes up a pick on the next whole beat (volume.stet, synth.stet, playhead.stet, player.stet) | That all together have the power that they had before |
| Picking changes only how loud the choirs are | All that's proved above of the notes and their times holds whatever is picked | That each singer's sound is otherwise the same |
| With no choir picked, the round sounds as it did | No singer is told to sing louder or softer for a pick if there's none, if that choir hasn't joined, or if it's the only one that has (volume.stet, synth.stet) | That Evensong sounds as it did before picks could be heard. That unpicking leaves no trace. That Save audio ignores the pick |
| Sweeten never makes it worse | Its answer is either the same line or one with a lower total, for the mood and the number of choirs that it was asked about (sweetening.stet, round.stet) | That it finds a lower total when a move would give one, takes the best move and breaks ties as it should. That a late answer is dropped. How long it takes |
| It's still my line | Sweeten moves no half beat by more than a step, and changes no rest and nothing that's kept. No note is split, no two that touch change places, and every climb still climbs and every descent still descends. The line ends at the top of the dome, so a note that's held across it counts as two, which may part. A redraw frees just the half beats that it changes, and keeping changes no note (sweetening.stet, sketch.stet) | |
| An abandoned stroke leaves no trace | Beginning a stroke, going on with it and abandoning it change neither the line, nor what's kept, nor what Undo and Redo would do. Undo during a stroke abandons it, and changes none of those (studio.stet) | That Escape abandons it, wherever the focus is. That no singing starts |
| A drag on a blank ceiling always draws | Draw is chosen whenever the ceiling is blank, and a change that leaves a line keeps the tool that was chosen (easel.stet) | That a drag with Draw makes notes. That Erase and Keep are disabled |
| Showing a square never changes the line, the pick or the sound | No handler on the map or its squares calls the code that edits the line, picks a choir or gives the synthesizer an order (ranking.stet) | That it doesn't change the line or the pick, or start the singing, in some other way. Which square is shown, and for how long |

- **The WAV file.** It's proved that each voice is given its own part or silence, and that a choir
  that isn't wanted is given nothing (recording.stet). That no note or choir is left out is only
  tested, as are the file's sound and format.
- **Panics.** It's proved that arranging a round and finding a voice's note never panic, and that
  every such note is in the singers' range. That nothing else panics or hangs is only tested, and the
  rules above say nothing about code that does.
- **What the proofs take on trust.** theory.stet says what a pitch, a clash, an available entrance
  and a climb are. It shares no function with the code, but nothing proves it right, so it's the file
  to read. The claims in conductor.stet and studio.stet rely on Stet's experimental model of a page.

The tests' fingers are emulated, and none uses a pen.

test/listen.mjs plays the built site in Chromium, and measures its pitch, timing and level. It
follows the notes of only the first choir. No test says that it sounds beautiful.

test/stalls.mjs, interrupt.mjs and watch.mjs stall and interrupt it there, and check the sound and
the picture. They go by the sound's own clock, so a busy machine doesn't fail them. For the same
reason, they wouldn't notice a device that's too slow for the synthesizer itself. If the machine is
too busy to press a button on time or to watch, the last two try again, and then report a skip.

test/pick.mjs picks choirs there, and compares each performance with one that has no pick. It too
reports a skip if it can't press in time. player.tests measures the balance, without the echo.

test/sweeten.mjs presses Sweeten there, and listens as the choirs take up its answer. It also times
that answer, by the best of up to three tries, and reports a skip if it's late with no core to spare.
The hardest line that a search found took 1.2 seconds on the machine where this was written, so a
processor that's three times slower could miss the limit.

    stet prove --thorough
    stet test --thorough --scripts
    slow/plant_bugs.mjs    # plants each bug of slow/bugs.mjs, and sees it caught (half an hour)
    stet build && SITE=site/tmp/site slow/draw_for_a_minute.mjs

## The code

| In site/src | Files |
|-|-|
| The music | melody, scale, entrances, round, voices, performance, playhead, songbook, sketch, sweetening |
| Only for proofs | theory, harmony |
| The sound | vowels, singer, hall, volume, synth, player, recording |
| From the hand to notes | geometry, stroke, easel |
| The page's state | studio, conductor, speaker, spotlight, link |
| The views | app, dome, vault, lines, gallery, beam, caption, controls, keyboard, sweetener, choirs, ranking, words |

It uses Stet's look, icons, toasts, shortcuts, list_keys, extra/undo and extra/data_table. The map
of entrances is an SVG and not a data table, since it's a heat map with nothing to sort. It has no
tooltips, which would cover the neighboring squares, so a line above it describes the one that's
pointed at or tapped.
