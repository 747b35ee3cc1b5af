# One Line, Forty Voices

Draw a melody around a dome, and eight synthesized choirs of five sing it back as a round. Each
comes in where it clashes least with those already singing. You needn't read music.

    stet run --watch    # serves the page on port 8080
    stet release        # writes the site to site/dist

It's written in Stet, whose pages are experimental, and has been tried only in Chromium. The sound
needs https or localhost. Elsewhere the page says so, and plays silently. It does the same if the
synthesizer can't be loaded, and tries again at the next Sing.

## Using it

- **Press Sing,** or **drag around the dome** to draw: outward is higher, and time runs clockwise.
  Erase leaves a rest. You can also borrow a tune, or draw with the arrow keys.
- **Redraw while they sing.** When you let go, the entrances are chosen again, and on the next whole
  beat every choir moves to its new place in the new line. Escape or Undo abandons a stroke, as does
  a touch that the system cancels. Any other interruption keeps what you've drawn.
- **Pause,** and Sing goes on from the start of the beat that was cut short.
- **Pick a choir** in the table to see every entrance that it tried, and point at one, with the
  mouse or the arrow keys, to see where it would have clashed.
- **Copy link** shares the line, the mood and the tempo. **Save audio** makes a WAV file of a whole
  performance.

## What the brief left open

- The line is 16 beats long and nine steps high, and its shortest note is half a beat.
- The five voices of a choir share an entrance, and sing it in three octaves.
- An entrance is a delay of 1 to 15 beats, and a shift of up to three steps either way (two in the
  five-note Open mood). It's *available* if no earlier choir has that delay.
- A *clash* is half a beat in which two choirs are a second, a seventh or a tritone apart, in any
  octave. A tie goes to the shorter delay, then the smaller shift, and then the lower one.
- Live, each singer gets quieter as more choirs join. In a saved file, each sings at its final level
  throughout, so the opening is softer.
- A reload keeps the line, the mood and the tempo, but not the number of choirs or what could be
  undone. Once the tab is closed, only its address has them.

## The rules that it keeps

A proof holds for every line and mood, in calls that return. The claims take the meaning of a pitch,
a clash and an available entrance from theory.stet, which shares no function with the code. Nothing
proves that file right, so it's the one to read.

| Rule | Proved | Only tested |
|-|-|-|
| Every voice sings the same steps and lengths, shifted as a whole | Each voice that has joined is given the line's own notes and rests, half beat for half beat, at one delay, one shift and one octave, until the line or the mood is changed (voices.stet, performance.stet). The speaker is handed just those notes, as a *cue*, and no half beat goes by without one (conductor.stet, app.stet). Resuming skips nothing, and repeats at most the beat that was cut short (performance.stet). When the synthesizer begins a cue, each singer aims at its own pitch or at silence, until the next (synth.stet) | Turning a stroke into steps. That the page passes on the latest line. That each cue reaches the audio thread, and is begun before the next replaces it. That a singer's sound has the pitch that it aims at, even in the shortest note |
| Each new choir takes the available entrance with the fewest clashes | No available entrance has fewer clashes than the one chosen, whether they're counted between choirs (round.stet) or among the pitches that their voices are given (harmony.stet). No two choirs share a delay, and none clashes with itself. The ranking has every available entrance, in order (entrances.stet) | How ties go, which is compared with a plain search |
| All entrances fall on whole beats | Choirs join, leave and take up a new line only on a whole beat, and the next one joins just when its copy begins (performance.stet). All forty voices take up a cue on the same sample (synth.stet) | That the page resumes on a whole beat. That the beats are evenly spaced in time, as long as the page never stalls for over 60 ms. On a slow device, a redraw can, and the note that's being sung is then held too long |
| Adding voices never overloads the volume | Every sample that the synthesizer puts out is under full scale, because it ends in a limiter, which checks each one at run time. In any cue, live or saved, the voices' shares of power add up to no more than a fixed amount, and each singer aims at its share (synth.stet) | That a singer's sound has that power. That the choir is loud enough, and that on three sample lines it never needs the limiter. On some other lines, that does catch a few peaks |

- **The WAV file.** It's proved that its score gives each voice its own part or silence, and nothing
  to a choir that isn't wanted (recording.stet). That no note or choir is left out is only tested,
  as are the file's sound and format.
- **Panics.** Arranging a round and finding a voice's note are proved never to panic, and every such
  note is in the singers' range. That nothing else panics is only tested.
- **The page.** What it shows is only tested, as are undo and links. The conductor's proof assumes
  Stet's experimental model of a page's vars.

test/listen.mjs plays the built site in Chromium, and measures its pitch, timing and level. It
follows the notes of only the first choir. No test says that it sounds beautiful.

    stet prove --thorough
    stet test --thorough --scripts
    slow/plant_bugs.mjs    # plants each bug of slow/bugs.mjs, and sees it caught (ten minutes)

## The code

| In site/src | Files |
|-|-|
| The music | melody, scale, entrances, round, voices, performance, songbook |
| Only for proofs | theory, harmony |
| The sound | vowels, singer, hall, volume, synth, recording |
| From the hand to notes | geometry, stroke |
| The page's state | studio, conductor, speaker, spotlight, link |
| The views | app, dome, vault, lines, gallery, beam, caption, controls, keyboard, choirs, ranking, words |

It uses Stet's look, icons, toasts, shortcuts, list_keys, extra/undo and extra/data_table. The map
of entrances is an SVG and not a data table, since it's a heat map with nothing to sort. It has no
tooltips, which would cover the neighboring squares, so a line above it describes the one that's
pointed at.
