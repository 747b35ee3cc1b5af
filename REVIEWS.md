# Reviews

## 2027-01-08, at 7958f0a

One small bug was found. None was found in the notes, the entrances, the sound or what's saved.

### The bug: pressing a choir's row doesn't pick it, though the row looks pressable

- **Input.** Open the page in Chromium. In "The entrances", click the words "10 beats later" in choir
  IV's row, with a real press and release. The Pitch and Clashes cells do the same, and so does a tap
  on a touch screen that's 390 pixels wide.
- **The right answer.** Choir IV is picked, and a second press unpicks it. README.md says "Pick a
  choir in the table", the pointer is a hand over the whole row, and choirs.css says "The button
  covers its whole row".
- **What it did.** Nothing is picked, and a choir that was picked stays picked. That was so in 30
  tries of 30, by mouse and by touch, with presses of 0 to 400 ms. Only the numeral itself works,
  which is about 40 by 22 pixels. So someone who presses the row never hears a choir sing out.

### For the owner to decide

- **Is "four times the power" meant as it's heard?** README.md names this gap. In the ticket's cases
  the choirs' shares are four to one, but one choir's beat against another's, without the echo, came
  to between 2.75 and 5.54 (picks I, III, IV and VI, in laps 2 to 4). In case 1 it's 3.52 to 4.30. The
  picked choir was always plainly the loudest.
- **Should Undo during a stroke also undo the change before it?** Draw one stroke, begin another, and
  press Ctrl+Z before letting go. Both vanish, and Redo brings back only the first. A test expects
  this, but README.md says only that Undo "abandons a stroke".
- **May Sweeten split a note that's held across the top of the dome?** In Bright,
  `33334444555566667777666655553333` becomes `33334444555566667777666655554444`. The ticket for
  Sweeten allows it, but README.md said that no note is split, with no exception.
- **Should a tap on the map of entrances show its square?** On a touch screen, the line above the map
  is back at "The best is…" once the finger lifts, and on a phone the dome is out of sight by then.

### What was tried

All of it was in the built site in Chromium, apart from the balance and the peaks, which were measured
in the player. Nothing was heard by ear, and the phone was emulated.

- 1,200 random actions: drawing, erasing, keeping, Sweeten, moods, tunes, Clear, Undo, Redo, picks,
  the sliders, Sing and reloads. After each, the line, the table, the total, the pick and the Undo
  and Redo buttons matched a model that was written apart from the code.
- Sing, Pause and picks pressed 21 times in a burst. Singing, clearing and starting again after the
  sound had gone to sleep. A frozen tab, Back, and a lost connection. A pick is heard from the next
  whole beat, or from that choir's entrance, and Save audio gives the same bytes with one.
- 90 seconds of each of six lines, with three picks and with none. No sample was over 0.89, and at
  most eight in a run reached the limiter, though Evensong did with choir I picked.
- Sweeten on the hardest known line, while singing, while saving and after six dropped answers, took
  under a second each time. A search in all four moods found no harder line. A two-minute file took
  7.5 seconds to save.
- Damaged and odd links, five small screens, a second finger, a stroke let go outside the dome, and
  reaching every control by Tab.
