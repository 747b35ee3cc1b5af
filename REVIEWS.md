# Reviews

## 2027-01-08, at 7958f0a

One small bug was found. None was found in the notes, the entrances, the sound or what's saved.

### The bug: pressing a choir's row doesn't pick it, though the row looks pressable

- **Input.** Open the page in Chromium. In "The entrances", click the words "10 beats later" in choir
  IV's row, with a real press and release. The Pitch and Clashes cells do the same, and so does a tap
  on a touch screen that's 390 pixels wide.
- **The right answer.** Choir IV is picked, and a second press unpicks it. README.md says "Pick a
  choir in the table", the pointer is a hand over the whole row, and choirs.css says "The button
  covers its whole row".
- **What it did.** Nothing is picked, and a choir that was picked stays picked. That was so in 30
  tries of 30, by mouse and by touch, with presses of 0 to 400 ms. Only the numeral itself works,
  which is about 40 by 22 pixels. So someone who presses the row never hears a choir sing out.

### For the owner to decide

- **Is "four times the power" meant as it's heard?** README.md names this gap. In the ticket's cases
  the choirs' shares are four to one, but one choir's beat against another's, without the echo, came
  to between 2.75 and 5.54 (picks I, III, IV and VI, in laps 2 to 4). In case 1 it's 3.52 to 4.30. The
  picked choir was always plainly the loudest.
- **Should Undo during a stroke also undo the change before it?** Draw one stroke, begin another, and
  press Ctrl+Z before letting go. Both vanish, and Redo brings back only the first. A test expects
  this, but README.md says only that Undo "abandons a stroke".
- **May Sweeten split a note that's held across the top of the dome?** In Bright,
  `33334444555566667777666655553333` becomes `33334444555566667777666655554444`. The ticket for
  Sweeten allows it, but README.md said that no note is split, with no exception.
- **Should a tap on the map of entrances show its square?** On a touch screen, the line above the map
  is back at "The best is…" once the finger lifts, and on a phone the dome is out of sight by then.

### What was tried

All of it was in the built site in Chromium, apart from the balance and the peaks, which were measured
in the player. Nothing was heard by ear, and the phone was emulated.

- 1,200 random actions: drawing, erasing, keeping, Sweeten, moods, tunes, Clear, Undo, Redo, picks,
  the sliders, Sing and reloads. After each, the line, the table, the total, the pick and the Undo
  and Redo buttons matched a model that was written apart from the code.
- Sing, Pause and picks pressed 21 times in a burst. Singing, clearing and starting again after the
  sound had gone to sleep. A frozen tab, Back, and a lost connection. A pick is heard from the next
  whole beat, or from that choir's entrance, and Save audio gives the same bytes with one.
- 90 seconds of each of six lines, with three picks and with none. No sample was over 0.89, and at
  most eight in a run reached the limiter, though Evensong did with choir I picked.
- Sweeten on the hardest known line, while singing, while saving and after six dropped answers, took
  under a second each time. A search in all four moods found no harder line. A two-minute file took
  7.5 seconds to save.
- Damaged and odd links, five small screens, a second finger, a stroke let go outside the dome, and
  reaching every control by Tab.

## 2027-01-08, a second review, at 7f25ac7

The code is the same as above, so that review's bug and questions still stand. This one looked
elsewhere, and found one more small bug. None was found in the sound or in what's saved.

### The bug: Escape doesn't abandon a stroke that's drawn with a finger

- **Input.** Open the page on a touch screen that has a keyboard, as some laptops do. Drag a finger
  along the highest ring from half beat 3 to half beat 9, press Escape, and then lift the finger.
- **The right answer.** The line is still Evensong, and nothing starts to sing. README.md says
  "Escape or Undo abandons a stroke", and that's what happens with a mouse or a pen.
- **What it did.** It kept the stroke, as `33888888866666--44445577553333--`, and began to sing it.
  Escape was also ignored after a tap on Sing, Clear or Draw, but it worked after a tap on the ceiling
  itself. Ctrl+Z abandoned the stroke in all five cases.

### For the owner to decide

- **Should the page say that the synthesizer is still loading?** With its script held up for eight
  seconds, the caption said "5 voices are singing" all that time, with no sound and no warning. Then
  the round began properly. README.md says that the caption answers Sing at once, but someone on a
  slow connection may think that their sound is broken.
- **Should erasing the last note go back to Draw, as Clear does?** Open
  `?line=55------------------------------` and erase its note. Erase stays chosen, and the caption says
  "The ceiling is blank" and "Drag over the gold line to leave a silence", though there's no line.
- **Do "Raise the note" and "Erase the note" mean the whole note?** On Evensong, with the keyboard's
  cursor at half beat 2, Up turns `333` into `343`, and Backspace turns it into `3-3`. But K, which the
  same list calls "Keep or free the note", keeps all three half beats.

### What was tried

All of it was in the built site in Chromium. Touch and the pen were emulated, and nothing was heard by
ear.

- The sound against a build from before the ticket. A minute of live singing with no pick, through a
  new mood, tune, tempo and number of choirs, was the same in the left ear, sample for sample. Five
  saved files, each made with a choir picked, were the same byte for byte. Each was also just as long
  as a separate model said.
- The beat through nine changes of tempo, which README.md says is only tested. Each of the five notes
  that were timed began within 3 ms of when it was due.
- Pointing at 432 squares of the map, in Ancient and Open. Each square, the line above the map and the
  marks on the dome agreed with that model. Also the arrow keys, Home and End there, and picking by
  Enter and Space.
- Twelve minutes of singing at tempo 110, with a pick. The beam didn't drift from the sound's clock,
  and the page's heap stayed near 4 MB.
- Plain http, blocked storage, Pause while the synthesizer loads, sound that's suspended from outside,
  and a drag as the first gesture while sound is still locked. Back and Forward between two edited
  links, and pasting what Copy link gives.
- Ctrl+Z after Clear, on a slider, with Caps Lock and on a Russian keyboard. A second mouse button
  during a stroke, a broad fingertip next to Sing, forced colors and reduced motion.
- `stet release`, in a scratch copy. It passed, without the scripts.
