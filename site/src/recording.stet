// A whole performance, as a WAV file.
import ./hall { decay_seconds }
import ./melody { ticks_per_beat, ticks_per_lap }
import ./performance { Performance }
import ./round { ChoirCount, Round }
import ./synth { Cue, Synth }
import ./voices { Chord, choir_of, silence, tone_at, voice_count }
import ./vowels { sample_rate, samples_in }

const channels = 2
const bytes_per_sample = 2

// The silence before the first note.
const lead_in_seconds = 0.06

spec fn is_part_of(round: Round, choirs: ChoirCount, tick: Int, chord: Chord) -> Bool {
  every voice in 0..40 {
    chord[voice] is none
      or (voice < 5 * choirs and chord[voice] == tone_at(round, voice, tick.floor_mod(32)))
  }
}

// The choirs join, and sing a lap together. Then each stops at the end of its line, as a round
// does.
fn score(round: Round, choirs: ChoirCount) -> List<Chord> {
  // A voice sings its own part of the round or nothing, and only if its choir is wanted.
  claim every tick, chord in result { is_part_of(round, choirs, tick, chord) }

  var performance = Performance(round), chords = List<Chord>(), ticks_together = 0
  while ticks_together < ticks_per_lap {
    invariant performance.round == round and performance.now == chords.size % 32
    invariant performance.choirs_singing <= choirs

    chords.push(performance.chord())
    if performance.choirs_singing == choirs { ticks_together += 1 }
    performance.advance(round, choirs)
  }

  var has_finished = [false; voice_count]
  for _ in 0..ticks_per_lap {
    invariant every tick, chord in chords { is_part_of(round, choirs, tick, chord) }
    invariant performance.round == round and performance.now == chords.size % 32
    invariant performance.choirs_singing <= choirs

    var chord = performance.chord()
    for voice in 0..voice_count {
      if performance.now == round.entrances[choir_of(voice)].delay * ticks_per_beat {
        has_finished[voice] = true
      }

      if has_finished[voice] { chord[voice] = none }
    }

    chords.push(chord)
    performance.advance(round, choirs)
  }

  while chords.last() == silence { _ = chords.pop() }
  chords
}

pub fn record(round: Round, choirs: ChoirCount, tick_seconds: F64) -> List<u8> {
  var cues: List<(Cue, F64)> = [(Cue.rest(), lead_in_seconds)]
  for chord in score(round, choirs) { cues.push((Cue.for_chord(chord, choirs), tick_seconds)) }
  cues.push((Cue.rest(), decay_seconds - lead_in_seconds))

  var synth = Synth(), samples = List<u8>()
  for (cue, seconds) in cues {
    var block = List.filled(channels * samples_in(seconds), F32(0))
    synth.begin(cue)
    synth.fill(edit block)
    for sample in block {
      samples.put_le16(u16.wrap((F64(sample) * 32767.0).round().to_int_clamped()))
    }
  }

  wav_header(samples.size) + samples
}

fn wav_header(data_size: Int) -> List<u8> {
  var format = List<u8>()
  format.put_le16(1)  // The samples are plain integers.
  format.put_le16(channels)
  format.put_le32(sample_rate)
  format.put_le32(sample_rate * channels * bytes_per_sample)
  format.put_le16(channels * bytes_per_sample)
  format.put_le16(8 * bytes_per_sample)

  contents =
    concat(["WAVE", chunk_header("fmt ", format.size), format, chunk_header("data", data_size)])
  chunk_header("RIFF", contents.size + data_size) + contents
}

fn chunk_header(name: Str, size: Int) -> List<u8> {
  var header = concat([name])
  header.put_le32(u32(size))
  header
}
