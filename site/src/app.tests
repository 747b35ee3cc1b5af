import test_tabs { css, open_tab, wait }
import ./page_helpers { headline }

with test_tabs

test "the page opens on a line, its seven copies and forty singers" {
  tab = open_tab("/")
  expect tab.count(css(".line")) == 8
  expect tab.count(css(".singer")) == 40
}

test "the first round in README.md goes as it says" {
  set_time_limit(120s)
  tab = open_tab("/?line=33445566777777--77665544333333--&mood=bright&tempo=60&choirs=4")
  expect tab.texts(css("tbody tr"))[1] == "II 1 beat later 3 steps up 0"
  expect tab.is_visible("12 clashes in total")
  tab.click("Sing")
  expect headline(tab) == "5 voices are singing"
  wait(6750ms)
  expect headline(tab) == "15 voices are singing"
  wait(500ms)
  expect headline(tab) == "20 voices are singing"
  tab.click("Sweeten")
  wait(100ms)
  expect tab.is_visible("The total fell from 12 to 0.")
  tab.click("Choir III")
  expect tab.is_visible("Choir III tried 98 ways in")
}

// The beam is a square that turns, so its corners stick out furthest after two beats.
test "the page fits its window while the beam goes around" {
  tab = open_tab("/")
  tab.click("Sing")
  wait(1700ms)
  for width in [320, 390, 800, 1120, 1600] {
    tab.resize(width, 800)
    expect not tab.overflows_horizontally(css("html"))
  }
}

test "the page survives being used at random" {
  set_time_limit(240s)
  open_tab("/").run_random_steps(60)
}

test "no numeral on the rim is upside down" {
  tab = open_tab("/")
  for choir, expected in [0, 45, 90, 315, 0, 45, 270, 315] {
    turns = [".gallery.choir-{choir}", ".gallery.choir-{choir} > text"]
      .filter_map(part => tab.attribute(css(part), "transform"))
      .filter_map(transform => transform["rotate(".size..].replace(")", "").cut(' ').0.to_int())
    expect turns.sum() % 360 == expected
  }
}

test "the map of entrances fills its row, or the part of it that's beside the table" {
  tab = open_tab("/")
  for width in [390, 600, 820, 1440] {
    tab.resize(width, 800)
    panel = tab.bounding_box(css(".choirs"))
    map = tab.bounding_box(css(".ranking"))
    table = tab.bounding_box(css("table"))
    used = map.width + if map.x > table.x + table.width { table.width } else { 0.0 }
    expect used > 0.95 * panel.width
  }
}
