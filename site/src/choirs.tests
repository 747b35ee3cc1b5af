import test_tabs { BrowserTab, css, open_tab }
import ./geometry { notes_path }
import ./page_helpers { Hand, has_style, open_for, picked_choirs, press_at }
import ./songbook { Song }

with test_tabs

// These figures were checked against a separate program.
test "the table and the dome show each choir's entrance" {
  tab = open_tab("/")
  expect tab.texts(css("tbody tr")) == [
    "I first as drawn 0",
    "II 4 beats later 3 steps up 0",
    "III 7 beats later 1 step up 0",
    "IV 10 beats later 1 step down 2",
    "V 13 beats later 3 steps down 3",
    "VI 3 beats later 2 steps down 6",
    "VII 14 beats later 2 steps up 8",
    "VIII 5 beats later 3 steps up 11",
  ]
  expect has_style(tab, ".line.choir-3", "rotate: 225deg")
  expect tab.attribute(css(".line.choir-3 .notes"), "d")
    == notes_path(Song.evensong.tune().melody, -0.85)
}

// The headings are row 1.
fn press_cell(tab: BrowserTab, hand: Hand, row: Int, words: Str) {
  table = tab.bounding_box(css("table"))
  cell = tab.bounding_box(css("tr[aria-rowindex='{row}'] > *", text: words))
  (x, y) = (cell.x + cell.width / 2.0, cell.y + cell.height / 2.0)
  press_at(tab, hand, css("table"), x - table.x, y - table.y)
}

test "a press on any of a choir's cells picks it or unpicks it, and one on a heading doesn't" {
  set_time_limit(120s)
  hand: Hand = each(:mouse, :finger)
  tab = open_for(hand)
  presses: List<(Int, Text, List<Text>)> = [
    (5, "10 beats later", ["IV"]),
    (7, "2 steps down", ["VI"]),
    (7, "6", []),
    (7, "VI", ["VI"]),
    (1, "Enters", ["VI"]),
    (2, "as drawn", ["I"]),
  ]
  for (row, words, picked) in presses {
    press_cell(tab, hand, row, words)
    expect picked_choirs(tab) == picked
  }
}

// A row is pressed at points from one end to the other, near its top and its bottom by turns.
test "a press anywhere in a row does what one on its numeral does, which also takes the focus" {
  set_time_limit(120s)
  (hand, choir) = (each(Hand.mouse, Hand.finger), each(0, 4, 7))
  tab = open_for(hand)
  row = css("tbody tr:nth-child({choir + 1})")
  size = tab.bounding_box(row)
  for along in 0..=9 {
    tab.focus(css(".ranking"))
    x = 2.0 + (size.width - 4.0) * F64(along) / 9.0
    press_at(tab, hand, row, x, if along % 2 == 0 { 2.0 } else { size.height - 2.0 })
    expect picked_choirs(tab).join("") == if along % 2 == 0 { numeral(choir) } else { "" }
    expect tab.is_focused("Choir {numeral(choir)}")
  }
}

test "each choir is one stop for Tab" {
  tab = open_tab("/")
  tab.focus("Choir I")
  for choir in 1..8 {
    tab.press("tab")
    expect tab.is_focused("Choir {numeral(choir)}")
  }
}

test "a blank ceiling has no entrances" {
  tab = open_tab("/")
  tab.click("Choir V")
  tab.click("Clear")
  expect tab.is_visible("Draw a line, and each choir will look for its way in.")
  expect tab.count(css("tbody tr, .square, .marked")) == 0
}
