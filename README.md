# One Line, Forty Voices

Draw a melody around a dome, and eight synthesized choirs of five sing it back as a round. Each
comes in where it clashes least with those already singing. You needn't read music.

    stet run --watch    # serves the page on port 8080
    stet release        # writes the site to site/dist

It's written in Stet, whose pages are experimental, and has been tried only in Chromium. The sound
needs https or localhost. Elsewhere the page says so, and plays silently. It does the same if the
synthesizer can't be loaded, and tries again at the next Sing.

## Using it

- **Press Sing,** or **drag around the dome** to draw: outward is higher, and time runs clockwise.
  Erase leaves a rest. You can also borrow a tune, or draw with the arrow keys.
- **Redraw while they sing.** When you let go, the entrances are chosen again, and on the next whole
  beat every choir moves to its new place in the new line. Escape or Undo abandons a stroke, as does
  a touch that the system cancels. Any other interruption keeps what you've drawn.
- **Pause,** and Sing goes on from the start of the beat that was cut short.
- **Pick a choir** in the table to hear it sing out, and to see every entrance that it tried. Point
  at one, with the mouse or the arrow keys, to see where it would have clashed.
- **Sweeten** mends a line that clashes, and **Keep** protects the notes that you love from it.
- **Copy link** shares the line, the mood, the tempo, the number of choirs and what's kept. **Save
  audio** makes a WAV file of a whole performance.

## Picking a choir

- **The picked choir is turned up and the others down,** so that each of its singers has four times
  the power (6 dB more) of any other, and all together have what they had before. The balance goes
  by how many choirs have joined, whether or not they're resting. Nothing else in the sound changes.
  Voices in unison swell and fade against each other, as they always have, so in any one beat the
  ratio that's measured can be well above or below four.
- **The sound is as if none were picked** until that choir has joined, while it's the only one that
  has, and once the Choirs slider has sent it away.
- **Picking, unpicking or picking another** fades in from the next whole beat, and neither starts nor
  stops the singing. Pointing at the map doesn't affect the sound.
- **Choir I** stands out on the dome when it's picked, with no clashes to mark. It had no entrance to
  choose, so the map, and pointing at it, behave as if none were picked.
- **The pick lasts** until it's pressed again, another is picked or the ceiling is blank. Undo, links
  and reloads don't carry it, and Save audio ignores it.

## Sweetening and keeping

The *total*, beside Sweeten, adds up the Clashes column for as many choirs as the slider asks for.

- **Sweeten** works on the notes as they are when it's pressed, and finishes a stroke that's under
  way. A move puts one whole note at most a step from where it was then. Notes that touch may become
  level, but never change places, and no climb or descent is flattened altogether. It makes the move
  that lowers the total most, until none does. A tie goes to the earlier note, then the lower height.
- **Its answer** comes within three seconds, as one change, and neither starts nor stops the singing.
  It's dropped if a stroke begins first, or if the line, the mood, the number of choirs or what's
  kept changes, even if that's changed back. If its script can't be loaded, the page says so.
- **The page says how the total fell,** and marks in dashes where the moved notes were, until the
  line, the mood or the number of choirs changes. That stays through a second press that finds nothing
  better. "Nothing better" goes at those changes too, and also when a note is kept or freed.
- **Keep** a note by tapping at its angle, or with K at the keyboard's cursor. If any of it was kept,
  that frees it all. Each kept half beat wears a heart, and Sweeten never moves a note that has one.
  Keeping can be undone, and doesn't affect the sound.
- **Drawing or erasing** frees just the half beats that it changes. Clear, borrowing a tune and
  Surprise me free them all, and a new mood frees none.
- **A link** whose number of choirs is missing or damaged opens with eight. If what's kept is missing
  or damaged, or includes a rest, nothing is kept.

## Keeping time

The browser's audio thread counts out the round by itself, and the picture follows it.

- **A stall of the page doesn't reach the sound.** Through one of up to 300 ms, at any tempo, each
  half beat is heard within 20 ms of when it's due, once and in order. The choir sings on through a
  longer one too. If the sound itself stops, as when a laptop sleeps, it goes on from where it had
  got to, and doesn't rush.
- **The beam, the mouths and the caption** are within 100 ms of the sound, apart from the audio
  device's own delay, and catch up after a stall. The button and the caption answer Sing at once,
  even while the device is waking. With no sound to follow, the picture goes by the page's clock.
- **A new line, mood, pick or number of choirs** is heard from the next whole beat. On a busy page,
  if that beat is under 400 ms away, it may be the one after. A new tempo holds by then too, and
  usually from the next half beat.
- **After Pause, Clear or starting again,** no later note is heard, though the echo dies away. A
  button that's pressed during a stall acts when the stall ends.

## What the brief left open

- The line is 16 beats long and nine steps high, and its shortest note is half a beat.
- The five voices of a choir share an entrance, and sing it in three octaves.
- An entrance is a delay of 1 to 15 beats, and a shift of up to three steps either way (two in the
  five-note Open mood). It's *available* if no earlier choir has that delay.
- A *clash* is half a beat in which two choirs are a second, a seventh or a tritone apart, in any
  octave. A tie goes to the shorter delay, then the smaller shift, and then the lower one.
- Live, each singer gets quieter as more choirs join. In a saved file, each sings at its final level
  throughout, so the opening is softer.
- A reload keeps all that a link does, but not what could be undone. Once the tab is closed, only
  its address has the line.

## The rules that it keeps

A proof holds for every line and mood, in calls that return. The claims take the meaning of a pitch,
a clash, an available entrance and a climb from theory.stet, which shares no function with the code.
Nothing proves that file right, so it's the one to read.

| Rule | Proved | Only tested |
|-|-|-|
| Every voice sings the same steps and lengths, shifted as a whole | Each voice that has joined is given the line's own notes and rests, half beat for half beat, at one delay, one shift and one octave, until the line or the mood is changed (voices.stet, performance.stet). One half beat of those notes is a *cue*. At every sample, each singer aims at its own pitch in the current cue, or at silence, and all are silent once the player is told to stop (player.stet, synth.stet, app.stet). Resuming skips nothing, and repeats at most the beat that was cut short (playhead.stet). Each order to sing has the latest line, and the first resumes from where the page has the round (conductor.stet) | Turning a stroke into steps. That each change or pause reaches the audio thread promptly. That the page waits for the sound to begin, and learns where it stopped. That a singer's sound has the pitch that it aims at, even in the shortest note |
| Each new choir takes the available entrance with the fewest clashes | No available entrance has fewer clashes than the one chosen, whether they're counted between choirs (round.stet) or among the pitches that their voices are given (harmony.stet). No two choirs share a delay, and none clashes with itself. The ranking has every available entrance, in order (entrances.stet) | How ties go, which is compared with a plain search |
| All entrances fall on whole beats | Choirs join, leave and take up a new line only on a whole beat, and the next one joins just when its copy begins (performance.stet, playhead.stet). All forty voices take up a cue on the same sample (synth.stet). The sound begins on a whole beat, and no later order to sing can move it. Counted in samples, each half beat lasts as long as its tempo says, and none is skipped or repeated (playhead.stet, player.stet) | That the browser goes on playing those samples while the page is stalled |
| Adding voices never overloads the volume | Every sample that the synthesizer puts out is under full scale, because it ends in a limiter, which checks each one at run time. In any cue, live or saved, with any choir picked or none, the voices' shares of power add up to no more than a fixed amount, and each singer aims at its share (synth.stet) | That a singer's sound has that power. That the choir is loud enough, and that on three sample lines it never needs the limiter with no pick. On some other lines, that does catch a few peaks, and a pick can raise them by about a tenth |
| The picked choir sings out | Once it and another have joined, its share of the power is at least half as much again as it was, and just four times that of each other choir (volume.stet). Each singer's fader aims at its choir's share, whoever is resting (synth.stet). Each order to sing has the latest pick, and the player takes that up on the next whole beat (conductor.stet, player.stet, playhead.stet) | That the faders get there, with no click, and that the sound then has that power |
| Picking changes only how loud the choirs are | All that's proved of the notes and their times, in the first and third rows, holds whatever is picked | That each singer's wave is the same one, turned up or down |
| With no choir picked, the round sounds as it did | Every fader aims at 1 if no choir is picked, if that one hasn't joined or if only one is singing, and a fader that stays at 1 changes no sample (volume.stet, synth.stet) | That the faders begin at 1 and come back to it. That Evensong sounds as it did before, which is checked by a digest. That Save audio ignores the pick |
| Sweeten never makes it worse | Either the line that it works out is the same, or that line's total is lower, for the mood and the number of choirs that it was given (sweetening.stet). A total is the sum of those choirs' clashes (round.stet) | That it finds a lower total when a move would give one, takes the best move and breaks ties as it should, which is compared with a plain search. That the page asks about the present line, and drops a late answer. How long it takes |
| It's still my line | In the line that Sweeten works out, no half beat has moved by more than a step, and rests and kept half beats are as they were. No note is split, no two that touch have changed places, and every climb still climbs and every descent still descends (sweetening.stet). A redraw frees just the half beats that it changes, and keeping changes no note (sketch.stet) | Which half beats a tap keeps. That the page puts the answer in place as one change |

- **The WAV file.** It's proved that its score gives each voice its own part or silence, and nothing
  to a choir that isn't wanted (recording.stet). That no note or choir is left out is only tested,
  as are the file's sound and format.
- **Panics.** Arranging a round and finding a voice's note are proved never to panic, and every such
  note is in the singers' range. That nothing else panics is only tested.
- **The page.** What it shows, and when, is only tested, as are undo and links. The conductor's proof
  assumes Stet's experimental model of a page's vars.

test/listen.mjs plays the built site in Chromium, and measures its pitch, timing and level. It
follows the notes of only the first choir. No test says that it sounds beautiful.

test/stalls.mjs, interrupt.mjs and watch.mjs stall and interrupt it there, and check the sound and
the picture. They go by the sound's own clock, so a busy machine doesn't fail them. For the same
reason, they wouldn't notice a device that's too slow for the synthesizer itself. If the machine is
too busy to press a button on time or to watch, the last two try again, and then report a skip.

test/pick.mjs picks choirs there, and compares each performance with one that has no pick. It too
reports a skip if it can't press in time. player.tests measures the balance, without the echo.

test/sweeten.mjs presses Sweeten there, and listens as the choirs take up its answer. It also times
that answer, by the best of up to three tries, and reports a skip if it's late with no core to spare.
The hardest line that a search found took 1.2 seconds on the machine where this was written, so a
processor that's three times slower could miss the limit.

    stet prove --thorough
    stet test --thorough --scripts
    slow/plant_bugs.mjs    # plants each bug of slow/bugs.mjs, and sees it caught (half an hour)
    stet build && SITE=site/tmp/site slow/draw_for_a_minute.mjs

## The code

| In site/src | Files |
|-|-|
| The music | melody, scale, entrances, round, voices, performance, playhead, songbook, sketch, sweetening |
| Only for proofs | theory, harmony |
| The sound | vowels, singer, hall, volume, synth, player, recording |
| From the hand to notes | geometry, stroke |
| The page's state | studio, conductor, speaker, spotlight, link |
| The views | app, dome, vault, lines, gallery, beam, caption, controls, keyboard, sweetener, choirs, ranking, words |

It uses Stet's look, icons, toasts, shortcuts, list_keys, extra/undo and extra/data_table. The map
of entrances is an SVG and not a data table, since it's a heat map with nothing to sort. It has no
tooltips, which would cover the neighboring squares, so a line above it describes the one that's
pointed at.
