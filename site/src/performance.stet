// A round that's being sung, one tick at a time.
import ./entrances { Entrance }
import ./melody { Place, beats_per_lap, place_of, ticks_per_beat, ticks_per_lap }
import ./round { ChoirCount, Round }
import ./voices { Chord, choir_of, silence, tone_at, voice_count }

pub type Performance {
  pub readonly round: Round,
  pub readonly now: Place,
  pub readonly choirs_singing: ChoirCount,
}

pub fn Performance.new(round: Round) -> Performance {
  claim result.round == round and result.now == 0 and result.choirs_singing == 1

  Performance { round, now: 0, choirs_singing: 1 }
}

pub fn Performance.is_on_beat(self) -> Bool { @now % ticks_per_beat == 0 }

// Moves on by a tick. `latest` is the round as it's now drawn, and `wanted` is how many choirs the
// listener has asked for.
pub fn Performance.advance(edit self, latest: Round, wanted: ChoirCount) {
  spec before = old @choirs_singing
  claim @now == (old @now + 1) % ticks_per_lap

  // Between two beats, nobody enters, leaves or changes to a new line.
  claim if @now % ticks_per_beat != 0 { @round == old @round and @choirs_singing == before }
  claim if @now % ticks_per_beat == 0 { @round == latest and @choirs_singing <= wanted }

  // The choirs enter one at a time, each just when its copy of the line begins.
  claim min(before, wanted) <= @choirs_singing <= before + 1
  claim (@choirs_singing > before)
    == (before < wanted and @now == latest.entrances[before].delay * ticks_per_beat)

  @now = place_of(@now + 1)
  if not @is_on_beat() { return }

  @round = latest
  if @choirs_singing >= wanted {
    @choirs_singing = wanted
  } else if @now == @round.entrances[@choirs_singing].delay * ticks_per_beat {
    @choirs_singing += 1
  }
}

// After a pause, everyone comes back in on a whole beat.
pub fn Performance.resume(edit self, latest: Round, wanted: ChoirCount) {
  claim @now % ticks_per_beat == 0 and @round == latest

  // A pause skips no note, and goes back no further than the beat that it cut short.
  claim old @now - ticks_per_beat < @now <= old @now
  claim @choirs_singing == min(old @choirs_singing, wanted)

  @now -= @now % ticks_per_beat
  @round = latest
  @choirs_singing = min(@choirs_singing, wanted)
}

// How many beats it is until this entrance next comes around, from one to a whole lap.
pub fn Performance.beats_until(self, entrance: Entrance) -> Int {
  (entrance.delay - @now / ticks_per_beat - 1).floor_mod(beats_per_lap) + 1
}

pub fn Performance.chord(self) -> Chord {
  claim every voice in 0..voice_count {
    result[voice] == if voice < 5 * @choirs_singing { tone_at(@round, voice, @now) } else { none }
  }

  var chord = silence
  for voice in 0..voice_count {
    if choir_of(voice) < @choirs_singing { chord[voice] = tone_at(@round, voice, @now) }
  }

  chord
}
