// Forty singers in a hall. The player runs one on the browser's audio thread, for the live sound,
// and `record` runs another on a worker, for the saved file.
import math { tau, pi }
import random
import ./hall { Hall }
import ./performance { Performance }
import ./round { Choir, ChoirCount, choir_count }
import ./singer { Singer }
import ./voices { Chord, Voice, choir_of, part_of, silence, voice_count }
import ./volume { Fader, Limiter, Stereo, ceiling, emphasis, voice_power }
import ./vowels { Waves }

// What to sing for one tick.
pub type Cue {
  pub readonly chord: Chord,
  pub readonly choirs: ChoirCount,
  pub readonly picked: Choir? = none,
}
  // Nobody sings who wasn't counted when the power was shared out.
  claim every voice in 5 * @choirs..40 { @chord[voice] is none }

pub fn Cue.new(performance: Performance, picked: Choir? = none) -> Cue {
  claim result.chord == performance.chord() and result.choirs == performance.choirs_singing
  claim result.picked == picked

  Cue { chord: performance.chord(), choirs: performance.choirs_singing, picked }
}

pub fn Cue.for_chord(chord: Chord, choirs: ChoirCount) -> Cue {
  proved require every voice in 5 * choirs..40 { chord[voice] is none }

  Cue { chord, choirs }
}

pub fn Cue.rest() -> Cue { Cue { chord: silence, choirs: 1 } }

// Whoever makes a cue, its voices together never have more power than the whole choir. Here and
// below, 0.029 is volume.stet's `full_power` with room for rounding. It's written out so that a
// slip in that constant can't move it too.
pub proof fn no_cue_is_too_loud(cue: Cue) {
  claim F64(cue.chord.count(tone => tone is not none)) * voice_power(cue.choirs) <= 0.029
}

// No cue is too loud with a choir picked either, whichever of the voices are resting.
pub proof fn no_pick_is_too_loud(cue: Cue, picked: Choir, other: Choir) {
  require other != picked

  spec louder = cue.chord[5 * picked..5 * picked + 5].count(tone => tone is not none)
  spec softer = cue.chord.count(tone => tone is not none) - louder
  spec shares = F64(louder) * emphasis(picked, cue.choirs, picked)
    + F64(softer) * emphasis(other, cue.choirs, picked)
  claim shares * voice_power(cue.choirs) <= 0.029

  prove 0 <= louder <= 5 and (picked < cue.choirs or louder == 0)
  prove 0 <= softer <= 5 * cue.choirs - if picked < cue.choirs { 5 } else { 0 }
}

// A pick moves the fader, and not the singer's own level. A singer stops wavering once it has died
// away, so a louder one would stop later, and come back with a different wave.
data Seat { singer: Singer, fader: Fader, balance: Stereo }

pub type Synth { waves: Waves, seats: List<Seat>, hall: Hall, limiter: Limiter }
  claim @seats.size == 40

// Each singer aims at its own tone's pitch, with its share of the power, or else at silence. Only
// its fader depends on the pick.
pub spec fn Synth.is_singing(self, cue: Cue) -> Bool {
  every voice, seat in @seats {
    (pitch, level) = seat.singer.aim()
    gain = emphasis(voice / 5, cue.choirs, cue.picked).sqrt()
    identical(seat.fader.wanted_gain, gain) and match cue.chord[voice] {
      some(tone) => pitch == F64(tone.pitch) and identical(level, voice_power(cue.choirs).sqrt())
      none => level == 0.0
    }
  }
}

// A choir is heard from the side of the dome where it's drawn.
fn balance_of(voice: Voice) -> Stereo {
  gallery = -(tau * F64(choir_of(voice)) / F64(choir_count)).sin()
  position = 0.7 * gallery + [-0.25, 0.25, 0.15, -0.15, 0.0][Int(part_of(voice))]
  angle = (position + 1.0) * pi / 4.0
  Stereo { left: angle.cos(), right: angle.sin() }
}

pub fn Synth.new() -> Synth {
  claim result.is_singing(Cue.rest())

  var rng = random.new(40), seats = List<Seat>()
  for voice in 0..voice_count {
    seats.push(Seat { singer: Singer(edit rng), fader: Fader(1.0), balance: balance_of(voice) })
  }

  Synth { waves: Waves(), seats, hall: Hall(), limiter: Limiter() }
}

// All forty take up a cue on the same sample, and keep to it until the next.
pub fn Synth.begin(edit self, cue: Cue) {
  claim @is_singing(cue)

  level = voice_power(cue.choirs).sqrt()
  for voice, edit seat in @seats {
    // Silence can't click, so a singer who comes in from it does so at the right gain.
    gain = emphasis(choir_of(voice), cue.choirs, cue.picked).sqrt()
    if seat.singer.is_silent() { seat.fader = Fader(gain) } else { seat.fader.move_to(gain) }
    if cue.chord[voice] is some(tone) { seat.singer.sing(tone, level) } else { seat.singer.rest() }
  }
}

pub fn Synth.next_frame(edit self) -> Stereo {
  claim every voice, seat in @seats {
    identical(seat.singer.aim(), (old @seats)[voice].singer.aim())
      and identical(seat.fader.wanted_gain, (old @seats)[voice].fader.wanted_gain)
  }

  claim result.left.abs() <= ceiling and result.right.abs() <= ceiling

  var left = 0.0, right = 0.0
  for edit seat in @seats {
    sample = seat.fader.apply(seat.singer.next_sample(@waves))
    left += sample * seat.balance.left
    right += sample * seat.balance.right
  }

  mixed = @hall.resound(Stereo { left, right })
  @limiter.limit(mixed)
}

// Fills a block of the saved file, with left and right samples by turns. One cue holds throughout.
// The live sound comes from `Player.fill`.
pub fn Synth.fill(edit self, edit block: [F32]) {
  require block.size % 2 == 0

  // Whatever is sung, and by however many, no sample overloads.
  claim every sample in block { sample.abs() < 1.0 }

  for frame in 0..block.size / 2 {
    sound = @next_frame()
    block[2 * frame] = F32(sound.left)
    block[2 * frame + 1] = F32(sound.right)
  }
}
