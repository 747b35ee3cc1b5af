import test_tabs { css, open_tab, wait }

with test_tabs

test "the page opens on a line, its seven copies and forty singers" {
  tab = open_tab("/")
  expect tab.count(css(".line")) == 8
  expect tab.count(css(".singer")) == 40
}

// The beam is a square that turns, so its corners stick out furthest after two beats.
test "the page fits its window while the beam goes around" {
  tab = open_tab("/")
  tab.click("Sing")
  wait(1700ms)
  for width in [320, 390, 800, 1120, 1600] {
    tab.resize(width, 800)
    expect not tab.overflows_horizontally(css("html"))
  }
}

test "the page survives being used at random" {
  set_time_limit(240s)
  open_tab("/").run_random_steps(60)
}
