import ./helpers { tune_of }
import ./melody { Place }
import ./scale { Scale }
import ./songbook { Song }

// The total before, the total after, and the line. `keep` lists the places that are tapped first.
fn sweetened(
  spelling: Str,
  scale: Scale = :bright,
  choirs: ChoirCount = 8,
  keep: [Place] = [],
) -> (Int, Int, Text) {
  var sketch = Sketch(tune_of(spelling, scale: scale))
  for place in keep { sketch.toggle_keep(place) }
  melody = sweeten(sketch, choirs)
  (Round(sketch.tune).total(choirs), Round(Tune { melody, scale }).total(choirs), melody.spelling())
}

const smooth = "65556777654555432123321112444444"

test "Evensong is sweetened, and less so with a note kept" {
  line = Song.evensong.spelling
  expect sweetened(line) == (30, 12, "33313333666666--44444477553333--")
  expect sweetened(line, keep: [7]) == (30, 27, "33313344666666--44444477553333--")
  expect sweetened(line, choirs: 3) == (0, 0, "{line}")
}

test "a line is sweetened for its mood and its number of choirs" {
  expect sweetened(smooth) == (195, 2, "74447777553555533133311111444444")
  expect sweetened(smooth, scale: :open) == (136, 2, "74447777553555533033311111444444")
  expect sweetened(smooth, choirs: 4) == (35, 7, "65557777653555332114411112444444")
}

test "a second press starts from the notes that the first left" {
  expect sweetened("74447777553555533033311111444444", scale: :open)
    == (2, 0, "74447777552555533033311111444444")
}

test "a hill isn't flattened, and a tie goes to the earlier note" {
  expect sweetened("33333333333333444433333333333333")
    == (72, 0, "33333333333333555533333333333333")
  expect sweetened("33333333333333334444444444444444")
    == (48, 0, "22222222222222224444444444444444")
}

test "a line that no move helps stays as it is" {
  expect sweetened(Song.tallis.spelling) == (48, 48, "{Song.tallis.spelling}")
  expect sweetened("") == (0, 0, "-".repeat(32))
}

test "a jagged line is sweetened" {
  expect sweetened("76830141227756564615681765326415")
    == (219, 20, "76831150337757464615681755227426")
}

// These answers came from a separate program. Without the rule, they'd end 111 and 666655557.
test "neither a descent nor a climb turns back" {
  expect sweetened("33335554444333332222444331111000")
    == (137, 86, "33335554444333332222444330000000")
  expect sweetened("22221111133333222244444555566668")
    == (171, 43, "22221111133333222244444555577777")
}

// The four 0s go up a step, and come back after other notes have moved.
test "a note that has moved may move back" {
  expect sweetened("22221110000222444335555442244555")
    == (125, 38, "22221110000222444335555441133555")
}

// This model follows the rules of sweetening in README.md, and is kept apart from the code. It has
// a height for each note, and lists the slopes first.
data Span { first: Int, last: Int, height: Int }
data Slope { first: Int, last: Int, sign: Int }

fn spans_of(spelling: Str) -> List<Span> {
  var spans = List<Span>()
  for at, symbol in spelling.bytes {
    height = symbol.to_digit(10) else continue
    if at > 0 and spelling[at - 1] == symbol {
      spans[spans.size - 1].last = at
    } else {
      spans.push(Span { first: at, last: at, height })
    }
  }

  spans
}

fn slopes_of(spans: [Span]) -> List<Slope> {
  var slopes = List<Slope>()
  for next in 1..spans.size {
    if spans[next - 1].last + 1 != spans[next].first { continue }
    sign = (spans[next].height - spans[next - 1].height).sign()
    if slopes.last() is some(slope) and slope.last == next - 1 and slope.sign == sign {
      slopes[slopes.size - 1].last = next
    } else {
      slopes.push(Slope { first: next - 1, last: next, sign })
    }
  }

  slopes
}

fn is_unspoiled(slope: Slope, heights: [Int]) -> Bool {
  along = heights[slope.first..slope.last + 1].map(height => height * slope.sign)
  along == along.sorted() and along.first() != along.last()
}

fn line_of(spans: [Span], heights: [Int]) -> Melody {
  var melody = Melody {}
  for note, span in spans {
    for at in span.first..=span.last { melody.steps[at] = Step.of(heights[note]) }
  }

  melody
}

fn plainly_sweetened(sketch: Sketch, choirs: ChoirCount) -> Melody {
  spans = spans_of(sketch.tune.melody.spelling())
  slopes = slopes_of(spans)
  var heights = spans.map(span => span.height)
  loop {
    // Staying put comes first, so that it wins a tie.
    var options: List<(Int, Int, List<Int>)> = [(-1, 0, heights)]
    for note, span in spans {
      for height in [span.height + 1, span.height, span.height - 1] {
        var moved = heights
        moved[note] = height
        is_free = not sketch.kept[span.first..span.last + 1].has(true)
        if is_free and 0 <= height <= 8 and slopes.all(slope => is_unspoiled(slope, moved)) {
          options.push((note, height, moved))
        }
      }
    }

    ranked = options.map(((note, height, moved)) => {
      round = Round(Tune { melody: line_of(spans, moved), scale: sketch.tune.scale })
      (List.filled_by(choirs, choir => round.clashes(choir)).sum(), note, height, moved)
    })

    best = ranked.sorted()[0]
    if best.1 == -1 { return line_of(spans, heights) }
    heights = best.3
  }
}

type Length = Int where 1 <= it <= 6

// A short phrase is turned to any place in the lap, so it may cross the top of the dome.
test "the moves are those that a plain search would make" (
  phrase: [(Step?, Length); 8],
  start: Place,
  scale: Scale,
  choirs: ChoirCount,
  kept: [Place; 2],
) {
  set_time_limit(120s)
  var melody = Melody {}, at: Int = start
  for (step, length) in phrase {
    for place in at..at + length { melody.steps[place % 32] = step }
    at += length
  }

  marks = List.filled_by(32, place => Int(kept.has(place) and melody.steps[place] is not none))
  sketch = Sketch.parse(Tune { melody, scale }, marks.map(mark => "{mark}").join(""))
    else panic("a kept rest")
  expect sweeten(sketch, choirs) == plainly_sweetened(sketch, choirs)
}
