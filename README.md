# One Line, Forty Voices

This web page turns a line that you draw into a piece for forty voices. You needn't read music. You
draw around a domed ceiling, and eight synthesized choirs of five sing your line as a *round*: they
all sing the same tune, but each starts at a different time.

A choir's *entrance* is how many beats after the first choir it starts, and how many steps higher or
lower it sings. A *clash* is half a beat in which two choirs' notes rub together. For each choir,
the page tries every entrance, and takes the one with the fewest clashes.

## Your first round

You need Stet, and Node 22.15 or later. Stet's pages are experimental, and this one has been tried
only in Chromium. Run this at the top of the project, and leave it running:

    stet run --watch

Then open this address:

    http://127.0.0.1:8080/?line=33445566777777--77665544333333--&mood=bright&tempo=60&choirs=4

Each digit of `line` is the height of half a beat, from 0 to 8, and a dash is a rest. The *mood* is
the scale that those heights are sung in.

1. A gold line climbs outward around the dome, and comes back. The table of entrances says that
   choir II enters "1 beat later" and "3 steps up", and the page counts "12 clashes in total".
2. Press **Sing**, in the middle of the dome. The caption says "5 voices are singing". The other
   choirs join one by one, and after seven seconds it says "20 voices are singing".
3. Press **Sweeten**, which moves a few notes so that they clash less. The page says "The total fell
   from 12 to 0." To protect a note from it, choose **Keep** and tap that note first.
4. *Pick* choir III by pressing its row. It sings out above the others, and a map has a square for
   each entrance that it tried, under the heading "Choir III tried 98 ways in".
5. Drag around the dome to draw your own line, which the choirs take up when you let go. Outward is
   higher, and time runs clockwise. One such drag is a *stroke*.

**Copy link** shares your round, and **Save audio** makes a WAV file of a whole performance. To
publish the page, run `stet release`, which writes the site to site/dist.

## What's proved, and what's only tested

The proofs cover every line and mood. Most are about what each synthesized singer is told to sing,
and when. Each promise below is followed by what's proved of it, the files in site/src that prove
that, and then what's only tested.

- **Every voice sings the same line.** Each voice that has joined is told to sing the line's own
  notes and rests, at one delay, shift and octave, until the line or the mood changes. At a pause,
  all are told to be silent. Going on from it skips nothing, and repeats at most the beat that was
  cut short (voices.stet, performance.stet, playhead.stet, player.stet, synth.stet).
- **Each choir takes the best entrance.** No available entrance clashes less with the earlier
  choirs, whether that's counted by choirs or by voices. No two choirs share a delay, and none
  clashes with itself. The ranking has every available entrance, in order (round.stet, harmony.stet,
  entrances.stet). How ties go is only tested.
- **All entrances fall on whole beats.** The singing begins on a whole beat, and at a steady tempo
  no half beat is late, skipped or repeated. Choirs join, leave and take up a new line only on a
  whole beat, and each joins just when its copy begins. All forty voices move on together
  (performance.stet, playhead.stet, player.stet, synth.stet). It's only tested that the beat holds
  as the tempo changes, and that the browser plays on while the page is stalled.
- **Adding voices never overloads the volume.** No sample from the synthesizer overloads, because a
  limiter checks each one as it's played. The voices' shares of the power never add up to more than
  a fixed amount, live or saved, with a pick or without (synth.stet, volume.stet). It's only tested
  that the choir is loud enough, and that three sample lines don't need the limiter with no pick. It
  does catch a few peaks on other lines, and a pick can raise the peaks by about a tenth.
- **The picked choir sings out.** Once it and another choir have joined, its share of the power is
  exactly four times that of each other choir, and at least one and a half times what it would be
  with no pick. Rests don't change the shares, and the synthesizer takes up a pick on the next whole
  beat. All that's proved above of the notes and their times holds whatever is picked (volume.stet,
  synth.stet, playhead.stet, player.stet). It's only tested that the choirs' total power stays the
  same, and that nothing else in a singer's sound changes.
- **With no pick, no choir is favored.** No singer is turned up or down for a pick if there's none,
  if that choir hasn't joined, or if it's the only one that has (volume.stet, synth.stet). It's only
  tested that unpicking leaves no trace, and that Save audio ignores the pick. A test in
  player.tests pins the sound of Evensong, the opening tune, with no pick.
- **Sweeten never makes a line worse.** Its answer is either the same line or one with a lower
  total, for the mood and the number of choirs that it was asked about (sweetening.stet,
  round.stet). It's only tested that it finds a lower total when a move would give one, takes the
  best move, breaks ties as it should and answers in time, and that a late answer is dropped.
- **A sweetened line is still yours.** Sweeten moves no half beat by more than a step, and changes
  no rest and nothing that's kept. No note is split, except at the top of the dome. No two that
  touch change places, every climb still climbs and every descent still descends. A redraw frees
  just the half beats that it changes, and keeping changes no note (sweetening.stet, sketch.stet).
- **An abandoned stroke leaves no trace.** Beginning a stroke, going on with it and abandoning it
  change neither the line, nor what's kept, nor what Undo and Redo would do. Undo during a stroke
  abandons it, and changes none of those (studio.stet). It's only tested that Escape abandons it
  wherever the focus is, and that no singing starts.
- **A drag on a blank ceiling always draws.** Draw is chosen whenever the ceiling is blank, and a
  change that leaves a line keeps the chosen tool (easel.stet). It's only tested that a drag with
  Draw makes notes, and that Erase and Keep are disabled.
- **Showing a square of the map changes nothing else.** No handler on the map calls the code that
  edits the line, picks a choir or gives the synthesizer an order (ranking.stet). It's only tested
  that it doesn't change the line or the pick, or start the singing, in some other way. Which square
  is shown, and for how long, is only tested too.
- **The saved file has the whole round.** Each voice is given its own part or silence, and a choir
  that isn't wanted is given nothing (recording.stet). That no note or choir is left out is only
  tested, as are the file's sound and format.
- **Arranging a round never panics.** Nor does finding a voice's note, which is always in the
  singers' range (round.stet, voices.stet). That nothing else panics or hangs is only tested, and
  the proofs say nothing about code that does.

Three more things are only tested, and every rule above depends on them.

- **The sound:** each singer reaches the pitch and the volume that it's told to, even in the
  shortest note, and does so with no click. No test says that it sounds beautiful.
- **The page:** a stroke, a tap, a button or a link makes the right change, Undo and Redo bring back
  the right line, and the page shows the right thing at the right time.
- **The way between them:** a change, a pick or a pause gets to the synthesizer promptly and as it
  was made. The page waits for the sound to begin, and learns where it stopped.

The proofs take theory.stet on trust. It says what a pitch, a clash, an available entrance and a
climb are, and shares no function with the code, so it's the file to read. The claims in
conductor.stet and studio.stet also rely on Stet's experimental model of a page.

## The rules

### The music

- The line is 16 beats long and nine steps high, and its shortest note is half a beat. It ends at
  the top of the dome, so a note that's held across the top counts as two.
- The five voices of a choir share an entrance, and sing it in three octaves.
- An entrance is a delay of 1 to 15 beats, and a shift of up to three steps either way, or two in
  the five-note Open mood. It's *available* if no earlier choir has that delay.
- Two choirs clash if they're a second, a seventh or a tritone apart, in any octave. A tie between
  entrances goes to the shorter delay, then the smaller shift, and then the lower one.
- The *total* adds up the Clashes column, for as many choirs as the Choirs slider asks for.
- Live, each singer gets quieter as more choirs join. In a saved file, each sings at its final level
  throughout, so the opening is softer.

### Drawing

- Draw makes notes, and Erase leaves rests. You can also borrow a tune, or draw with the arrow keys.
  Up, Down and Backspace change just the half beat at the cursor, even in a longer note.
- You can redraw while the choirs sing. When you let go, the entrances are chosen again, and every
  choir moves to its new place in the new line.
- Escape or Undo abandons a stroke, by finger, pen or mouse, as does a touch that the system
  cancels. Undo then takes back nothing else. Any other interruption keeps what you've drawn.
- A finished change, an Undo or a Redo that leaves the ceiling blank chooses Draw. Erase and Keep
  are disabled until there's a line, and Draw then stays chosen.

### Singing and keeping time

The browser's audio thread counts out the round by itself, and the picture follows it.

- The sound needs https or localhost. Elsewhere the page says so, and plays silently. It does the
  same if the synthesizer can't be loaded, and tries again at the next Sing.
- A new line, mood, pick or number of choirs is heard from the next whole beat. On a busy page, if
  that beat is under 400 ms away, it may be the one after. A new tempo holds by then too, and
  usually from the next half beat.
- After Pause, Clear or starting again, no later note is heard, though the echo dies away. After
  Pause, Sing goes on from the start of the beat that was cut short.
- A stall of the page doesn't reach the sound. Through one of up to 300 ms, at any tempo, each half
  beat is heard within 20 ms of when it's due, once and in order. The choir sings on through a
  longer one too. A button that's pressed during a stall acts when the stall ends.
- If the sound itself stops, as when a laptop sleeps, it goes on from where it had got to, and
  doesn't rush.
- The beam, the mouths and the caption are within 100 ms of the sound, apart from the audio device's
  own delay, and catch up after a stall. With no sound to follow, they go by the page's clock. The
  button and the caption answer Sing at once, even while the sound loads or the device is waking.

### Picking a choir

- A press anywhere in a choir's row picks it. The pick lasts until that row is pressed again,
  another choir is picked or the ceiling is blank. Undo, links and reloads don't carry it, and Save
  audio ignores it.
- The picked choir is turned up and the others down, so that each of its singers has four times the
  power (6 dB more) of any other, and the total is what it would be with no pick. The balance goes
  by how many choirs have joined, whether or not they're resting. Nothing else in the sound changes.
- Voices in unison swell and fade against each other, with a pick or without. So in any one beat,
  the ratio that's measured can be well above or below four.
- The sound is as if none were picked until that choir has joined, while it's the only one that has,
  and once the Choirs slider has sent it away.
- Picking, unpicking or picking another fades in, and neither starts nor stops the singing.

### The map of entrances

- The map has every entrance that the picked choir tried. With no pick, it shows the choir that's
  next to enter, or else the last. Choir I had none to choose, so when it's picked, it stands out on
  the dome with no clashes to mark, and the map behaves as if none were.
- Pointing at a square, with the mouse or the arrow keys, or tapping it, shows where that entrance
  would have clashed. It doesn't affect the sound.
- A tapped square stays shown until you tap it again or tap anything else, point at another, or the
  map turns to another choir, line or mood. A swipe, a drag and a mouse's click aren't taps, and a
  pen points as a mouse does.

### Sweetening and keeping

- Sweeten works on the notes as they are when it's pressed, and finishes a stroke that's under way.
  A move puts one whole note at most a step from where it was then. Notes that touch may become
  level, but never change places, and no climb or descent is flattened altogether. It makes the move
  that lowers the total most, until none does. A tie goes to the earlier note, then the lower
  height.
- Its answer comes within three seconds, as one change, and neither starts nor stops the singing.
  It's dropped if a stroke begins first, or if the line, the mood, the number of choirs or what's
  kept changes, even if that's changed back. If its script can't be loaded, the page says so.
- The page says how the total fell, and marks in dashes where the moved notes were, until the line,
  the mood or the number of choirs changes. That stays through a second press that finds nothing
  better. "Nothing better" goes at those changes too, and also when a note is kept or freed.
- You keep a note by tapping at its angle with Keep, or with K at the keyboard's cursor. If any of
  it was kept, that frees it all. Each kept half beat wears a heart, and Sweeten never moves a note
  that has one. Keeping can be undone, and doesn't affect the sound.
- Drawing or erasing frees just the half beats that it changes. Clear, borrowing a tune and Surprise
  me free them all, and a new mood frees none.

### Links

- A link carries the line, the mood, the tempo, the number of choirs and what's kept. A reload keeps
  the same things, but not what could be undone. Once the tab is closed, only its address has them.
- A link whose number of choirs is missing or damaged opens with eight. If what's kept is missing or
  damaged, or includes a rest, nothing is kept.

## Working on it

    stet prove --thorough
    stet test --thorough --scripts
    slow/plant_bugs.mjs    # plants each bug of slow/bugs.mjs, and sees it caught (half an hour)
    stet build && SITE=site/tmp/site slow/draw_for_a_minute.mjs

| In site/src | Files |
|-|-|
| The music | melody, scale, entrances, round, voices, performance, playhead, songbook, sketch, sweetening |
| Only for proofs | theory, harmony |
| The sound | vowels, singer, hall, volume, synth, player, recording |
| From the hand to notes | geometry, stroke, easel |
| The page's state | studio, conductor, speaker, pick, spotlight, link |
| The views | app, dome, vault, lines, gallery, beam, caption, controls, keyboard, sweetener, choirs, ranking, words |
| Shared by the tests | helpers, page_helpers, sound_helpers, deeds |

The scripts in test/ play the built site in Chromium, and each begins by saying what it checks. If
the machine is too busy to press a button on time, to watch, or to spare Sweeten a core, a script
tries again, and then reports a skip. They have these limits:

- Fingers and the pen are emulated, and listen.mjs follows the notes of only the first choir.
- The sound is timed by its own clock, so a busy machine doesn't fail them. For the same reason,
  they wouldn't notice a device that's too slow for the synthesizer itself.
- Sweeten is timed by the best of three tries. The hardest line that a search found took 1.2 seconds
  on the machine where this was written, so a processor that's three times slower could miss the
  limit.

The page uses Stet's look, icons, toasts, shortcuts, list_keys, extra/undo and extra/data_table. The
map of entrances is an SVG and not a data table, since it's a heat map with nothing to sort. It has
no tooltips, which would cover the neighboring squares, so a line above it describes the one that's
shown.
