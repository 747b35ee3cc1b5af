# One Line, Forty Voices

Draw a melody around a dome, and eight synthesized choirs of five sing it back as a round. Each
comes in where it clashes least with those already singing. You needn't read music.

    stet run --watch    # serves the page on port 8080
    stet release        # writes the site to site/dist

It's written in Stet, whose pages are experimental, and has been tried only in Chromium. The sound
needs https or localhost. Elsewhere the page says so, and plays silently.

## Using it

- **Press Sing,** or **drag around the dome** to draw: outward is higher, and time runs clockwise.
  Erase leaves a rest. You can also borrow a tune, or draw with the arrow keys.
- **Redraw while they sing.** When you let go, the entrances are chosen again, and on the next whole
  beat every choir moves to its new place in the new line. Escape abandons a stroke.
- **Pick a choir** in the table to see every entrance that it tried, and point at one to see where
  it would have clashed.
- **Copy link** shares the line, the mood and the tempo. **Save audio** makes a WAV file of a whole
  performance.

## What the brief left open

- The line is 16 beats long and nine steps high, and its shortest note is half a beat.
- The five voices of a choir share an entrance, and sing it in three octaves.
- An entrance is a delay of 1 to 15 beats, and a shift of up to three steps either way (two in the
  five-note Open mood). It's *available* if no earlier choir has that delay.
- A *clash* is half a beat in which two choirs are a second, a seventh or a tritone apart, in any
  octave. A tie goes to the shorter delay, then the smaller shift, and then the lower one.

## The rules that it keeps

A proof holds for every line and mood, in calls that return. That nothing panics is only tested.

| Rule | Proved | Only tested |
|-|-|-|
| Every voice sings the same steps and lengths, shifted as a whole | Each voice that has joined is given the line's own steps and rests, half beat for half beat, at one delay and one shift (voices.stet, performance.stet) | Turning a stroke into steps, and steps into pitches. That the synthesizer sings what it's given |
| Each new choir takes the available entrance with the fewest clashes | No available entrance has fewer clashes than the one chosen, and no two choirs share a delay (round.stet). The ranking has every available entrance, in order (entrances.stet) | Whether two choirs clash at a given moment, which entrances are available, and how ties go. These are compared with a plain search |
| All entrances fall on whole beats | Choirs join, leave, resume and take up a new line only on a whole beat, and the next one joins just when its copy begins (performance.stet) | That the beats are evenly spaced in time |
| Adding voices never overloads the volume | Every sample that the synthesizer puts out is under full scale, because it ends in a limiter (synth.stet). The voices' shares of power add up to no more than a fixed amount (volume.stet) | That the choir is loud enough, and that on three sample lines it never needs the limiter |

What the page shows is only tested, as are undo, links and the WAV file. test/listen.mjs plays the
built site in Chromium and measures its pitch and level. No test says that it sounds beautiful.

    stet prove --thorough
    stet test --thorough --scripts

## The code

| In site/src | Files |
|-|-|
| The music | melody, scale, entrances, round, voices, performance, songbook |
| The sound | vowels, singer, hall, volume, synth, recording |
| From the hand to notes | geometry, stroke |
| The page's state | studio, conductor, speaker, spotlight, link |
| The views | app, dome, vault, lines, gallery, beam, caption, controls, keyboard, choirs, ranking, words |

It uses Stet's look, icons, toasts, shortcuts, extra/undo and extra/data_table. The map of entrances
is an SVG and not a data table, since it's a heat map with nothing to sort. It has no tooltips,
which would cover the neighboring squares, so a line above it describes the one that's pointed at.
