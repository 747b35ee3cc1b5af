import test_tabs { BrowserTab, css, open_tab, wait }
import ./entrances { Tune }
import ./geometry { line_path, notes_path }
import ./page_helpers { Hand, draw, has_style, open_for, picked_choirs, press_at, verdict }
import ./scale { Scale }
import ./songbook { Song }
import ./words { trial_words }

with test_tabs

// These figures were checked against a separate program.
test "the table and the dome show each choir's entrance" {
  tab = open_tab("/")
  expect tab.texts(css("tbody tr")) == [
    "I first as drawn 0",
    "II 4 beats later 3 steps up 0",
    "III 7 beats later 1 step up 0",
    "IV 10 beats later 1 step down 2",
    "V 13 beats later 3 steps down 3",
    "VI 3 beats later 2 steps down 6",
    "VII 14 beats later 2 steps up 8",
    "VIII 5 beats later 3 steps up 11",
  ]
  expect has_style(tab, ".line.choir-3", "rotate: 225deg")
  expect tab.attribute(css(".line.choir-3 .notes"), "d")
    == notes_path(Song.evensong.tune().melody, -0.85)
}

// The headings are row 1.
fn press_cell(tab: BrowserTab, hand: Hand, row: Int, words: Str) {
  table = tab.bounding_box(css("table"))
  cell = tab.bounding_box(css("tr[aria-rowindex='{row}'] > *", text: words))
  (x, y) = (cell.x + cell.width / 2.0, cell.y + cell.height / 2.0)
  press_at(tab, hand, css("table"), x - table.x, y - table.y)
}

test "a press on any of a choir's cells picks it or unpicks it, and one on a heading doesn't" {
  set_time_limit(120s)
  hand: Hand = each(:mouse, :finger)
  tab = open_for(hand)
  presses: List<(Int, Text, List<Text>)> = [
    (5, "10 beats later", ["IV"]),
    (7, "2 steps down", ["VI"]),
    (7, "6", []),
    (7, "VI", ["VI"]),
    (1, "Enters", ["VI"]),
    (2, "as drawn", ["I"]),
  ]
  for (row, words, picked) in presses {
    press_cell(tab, hand, row, words)
    expect picked_choirs(tab) == picked
  }
}

// A row is pressed at points from one end to the other, near its top and its bottom by turns.
test "a press anywhere in a row does what one on its numeral does, which also takes the focus" {
  set_time_limit(120s)
  (hand, choir) = (each(Hand.mouse, Hand.finger), each(0, 4, 7))
  tab = open_for(hand)
  row = css("tbody tr:nth-child({choir + 1})")
  size = tab.bounding_box(row)
  for along in 0..=9 {
    tab.focus(css(".ranking"))
    x = 2.0 + (size.width - 4.0) * F64(along) / 9.0
    press_at(tab, hand, row, x, if along % 2 == 0 { 2.0 } else { size.height - 2.0 })
    expect picked_choirs(tab).join("") == if along % 2 == 0 { numeral(choir) } else { "" }
    expect tab.is_focused("Choir {numeral(choir)}")
  }
}

test "each choir is one stop for Tab" {
  tab = open_tab("/")
  tab.focus("Choir I")
  for choir in 1..8 {
    tab.press("tab")
    expect tab.is_focused("Choir {numeral(choir)}")
  }
}

test "picking a choir shows what it chose from, and marks its clashes" {
  tab = open_tab("/")
  tab.click("Choir IV")
  expect tab.is_visible("Choir IV tried 91 ways in") and tab.count(css(".square")) == 91
  expect verdict(tab) == "The best is 10 beats later, 1 step down: 2 clashes."
  expect tab.texts(css(".square")).filter_map(text => text.to_int()).min() == 2
  expect tab.attribute(css(".square.best"), "transform") == "translate(114 170)"
  expect tab.texts(css(".taken")) == ["taken by choir II", "taken by choir III"]
  expect tab.attribute(css(".taken.choir-1"), "y") == "76"
  expect tab.texts(css(".axis[x='133']")) == ["↓1"] and tab.texts(css(".axis[y='178']")) == ["10"]
  expect has_style(tab, ".square.best", "--harshness: 0%")
  expect tab.count(css(".marked.choir-3")) == 1

  tab.click("Choir VII")
  expect tab.texts(css(".clash")) == ["1", "1", "3", "3"]
  tab.click("Choir VII")
  expect tab.count(css(".marked")) == 0 and tab.is_visible("Choir II tried 105 ways in")
  tab.click("Open")
  expect tab.is_visible("Choir II tried 75 ways in")
}

// A beat late, the copy's first note meets the lead's second, on the third and fourth ticks.
test "pointing at a square shows where that entrance would clash" {
  tab = open_tab("/")
  tab.click("Clear")
  draw(tab, [(0, 3), (1, 3), (2, 4), (3, 4)])
  tab.hover(css(".square[transform='translate(152 17)']"))
  expect verdict(tab) == "1 beat later, as drawn: 2 clashes."
  expect tab.texts(css(".clash")) == ["1", "1"]
  expect tab.attribute(css(".clash:first-of-type"), "transform") == "translate(104 -194)"
  tab.hover(css("h1"))
  expect tab.count(css(".clash")) == 0
}

test "the ranking follows the choir that's about to enter" {
  set_time_limit(120s)
  tab = open_tab("/")
  tab.click("Sing")
  wait(4s)
  expect tab.is_visible("Choir III tried 98 ways in")
  wait(30s)
  expect tab.is_visible("Choir VIII tried 63 ways in")
}

test "a blank ceiling has no entrances" {
  tab = open_tab("/")
  tab.click("Choir V")
  tab.click("Clear")
  expect tab.is_visible("Draw a line, and each choir will look for its way in.")
  expect tab.count(css("tbody tr, .square, .marked")) == 0
}

test "Tab reaches the map of entrances, and an arrow points at a square" {
  tab = open_tab("/")
  tab.press_in("Choir VIII", "tab")
  tab.press("left")
  expect verdict(tab) == "4 beats later, 2 steps up: 7 clashes."
  expect tab.count(css(".clash")) == 7 and tab.texts(css(".square.pointed")) == ["7"]
  tab.press("shift+tab")
  expect tab.count(css(".clash, .square.pointed")) == 0
}

// This snakes along the columns from the top left corner, and presses on past every edge.
test "the arrow keys visit every entrance on the map, and no other" {
  set_time_limit(120s)
  (scale, choir) = each((Scale.bright, 7), (Scale.open, 3))
  tune = Tune { ..Song.evensong.tune(), scale }
  tab = open_tab("/?line={tune.melody.spelling()}&mood={scale.name}")
  tab.click("Choir {numeral(choir)}")
  tab.press_in("Choir VIII", "tab")
  for _ in 0..7 { tab.press("left") }
  for _ in 0..15 { tab.press("up") }

  var seen = Set<Text>()
  for column in 0..7 {
    for _ in choir..16 {
      seen.add(verdict(tab))
      tab.press(if column % 2 == 0 { "down" } else { "up" })
    }

    tab.press("right")
  }

  expect seen == Set.of(Round(tune).ranking(choir).map(trial => "{trial_words(trial)}."))
}

test "choir I stands out when it's picked, and the map behaves as if none were" {
  set_time_limit(120s)
  tab = open_tab("/")
  tab.click("Choir IV")
  tab.click("Choir I")
  expect picked_choirs(tab) == ["I"] and tab.count(css(".copies.behind")) == 1
  expect tab.attribute(css(".marked.choir-0 > path"), "d")
    == line_path(Song.evensong.tune().melody, 0.0)
  expect tab.count(css(".marked")) == 1 and tab.count(css(".clash")) == 0
  expect tab.is_visible("Choir II tried 105 ways in")

  tab.press_in("Choir VIII", "tab")
  tab.press("left")
  expect verdict(tab) == "4 beats later, 2 steps up: 7 clashes."
  expect tab.count(css(".marked.choir-1 .clash")) == 7

  tab.click("Sing")
  wait(31s)
  expect tab.is_visible("Choir VIII tried 63 ways in")
  tab.click("Choir I")
  expect picked_choirs(tab) == [] and tab.count(css(".marked, .behind")) == 0
}
