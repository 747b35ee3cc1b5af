import ./entrances { Tune }
import ./helpers { tune_of }

fn pitches(performance: Performance) -> List<Int> {
  performance.chord().filter_map(tone => tone?.pitch)
}

test "the first choir begins alone, in three octaves" {
  expect pitches(Performance(Round(tune_of("00")))) == [63, 63, 51, 51, 39]
  expect pitches(Performance(Round(tune_of("00", scale: :open)))) == [60, 60, 48, 48, 36]
}

test "each note has the next syllable, and a long note is begun only once" {
  round = Round(tune_of("001-2344"))
  var performance = Performance(round), words = ""
  for _ in 0..8 {
    words += match performance.chord()[0] {
      some(tone) if tone.starts_note => tone.syllable.name
      some(_) => "~"
      none => " "
    }

    performance.advance(round, 1)
  }

  expect words == "al~le luiaal~"
}

test "all forty voices join, and each sings the line from its beginning" (tune: Tune) {
  round = Round(tune)
  var performance = Performance(round)
  var heard = List.filled(40, List<Int?>())
  for _ in 0..8 * 32 {
    for voice, tone in performance.chord() {
      if voice < 5 * performance.choirs_singing {
        heard[voice].push(tone?.pitch)
      } else {
        expect tone is none
      }
    }

    performance.advance(round, 8)
  }

  for voice, sung in heard {
    shift = round.entrances[voice / 5].shift
    octave = [12, 12, 0, 0, -12][voice % 5]
    expect sung.size >= 32
    for tick, pitch in sung {
      expect pitch
        == tune.melody.steps[tick % 32].map(step => tune.scale.pitch(step + shift) + octave)
    }
  }
}

test "a redrawn line waits for the next whole beat" {
  var performance = Performance(Round(tune_of("0000")))
  redrawn = Round(tune_of("7777"))
  performance.advance(redrawn, 1)
  expect pitches(performance)[2] == 51
  performance.advance(redrawn, 1)
  expect pitches(performance)[2] == 63
}
