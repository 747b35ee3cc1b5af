import test_tabs { css, open_tab, wait }

with test_tabs

test "the page opens on a line, its seven copies and forty singers" {
  tab = open_tab("/")
  expect tab.count(css(".line")) == 8
  expect tab.count(css(".singer")) == 40
}

// The beam is a square that turns, so its corners stick out furthest after two beats.
test "the page fits its window while the beam goes around" {
  tab = open_tab("/")
  tab.click("Sing")
  wait(1700ms)
  for width in [320, 390, 800, 1120, 1600] {
    tab.resize(width, 800)
    expect not tab.overflows_horizontally(css("html"))
  }
}

test "the page survives being used at random" {
  set_time_limit(240s)
  open_tab("/").run_random_steps(60)
}

test "no numeral on the rim is upside down" {
  tab = open_tab("/")
  for choir, expected in [0, 45, 90, 315, 0, 45, 270, 315] {
    turns = [".gallery.choir-{choir}", ".gallery.choir-{choir} > text"]
      .filter_map(part => tab.attribute(css(part), "transform"))
      .filter_map(transform => transform["rotate(".size..].replace(")", "").cut(' ').0.to_int())
    expect turns.sum() % 360 == expected
  }
}

test "the map of entrances fills its row, or the part of it that's beside the table" {
  tab = open_tab("/")
  for width in [390, 600, 820, 1440] {
    tab.resize(width, 800)
    panel = tab.bounding_box(css(".choirs"))
    map = tab.bounding_box(css(".ranking"))
    table = tab.bounding_box(css("table"))
    used = map.width + if map.x > table.x + table.width { table.width } else { 0.0 }
    expect used > 0.95 * panel.width
  }
}
