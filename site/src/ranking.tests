import test_tabs { BrowserTab, css, wait }
import ./geometry { Point }
import ./page_helpers { open_for, picked_choirs, press_at }

with test_tabs

const map = ".ranking"
const best = "The best is 4 beats later, 3 steps up: 0 clashes."
const thirteen = "13 beats later, 1 step down: 5 clashes."
const two = "2 beats later, as drawn: 3 clashes."

fn verdict(tab: BrowserTab) -> Text { tab.texts(css(".verdict"))[0] }

fn middle_of(delay: Int, shift: Int) -> (F64, F64) {
  (F64(left_of(shift) + square_width / 2), F64(top_of(delay) + square_height / 2))
}

fn tap_square(tab: BrowserTab, delay: Int, shift: Int) {
  (x, y) = middle_of(delay, shift)
  press_at(tab, :finger, css(map), x, y)
}

// Pulls the page down from this point of the target, and sees that it has scrolled.
fn swipe(tab: BrowserTab, target: Str, x: F64, y: F64) {
  tab.finger_down(target, x, y)
  before = tab.bounding_box(target).y
  tab.finger_move(target, x, y + 100.0)
  tab.finger_up()
  expect tab.bounding_box(target).y > before + 50.0
}

// The half beats where the dome marks a clash, counted from 1.
fn clash_marks(tab: BrowserTab) -> List<Int> {
  dome = tab.bounding_box(css("#ceiling"))
  tab.bounding_boxes(css(".clash circle")).map(mark => {
    x = mark.x + mark.width / 2.0 - dome.x - dome.width / 2.0
    y = mark.y + mark.height / 2.0 - dome.y - dome.height / 2.0
    Point { x, y }.place() + 1
  })
}

test "a tapped square stays shown through a swipe, until another is tapped or it's tapped again" {
  set_time_limit(120s)
  tab = open_for(:finger)
  tap_square(tab, 13, -1)
  expect verdict(tab) == thirteen and tab.texts(css(".square.pointed")) == ["5"]

  (x, y) = middle_of(3, 2)
  swipe(tab, css(map), x, y)
  swipe(tab, css("tbody tr:nth-child(4)"), 120.0, 10.0)
  expect picked_choirs(tab) == [] and verdict(tab) == thirteen
  expect clash_marks(tab) == [7, 8, 27, 28, 29]

  tap_square(tab, 2, 0)
  expect verdict(tab) == two
  tap_square(tab, 2, 0)
  expect verdict(tab) == best and tab.count(css(".clash, .square.pointed")) == 0
  expect tab.texts(css(".ranking + p"))[0].contains("tap")
}

// At this tempo, choir II joins after six seconds.
test "a tapped square stays shown until the map turns to the next choir" {
  set_time_limit(120s)
  tab = open_for(:finger)
  tab.type("Tempo", "40")
  tab.tap("Sing")
  tap_square(tab, 13, -1)
  wait(5500ms)
  expect verdict(tab) == thirteen and tab.is_visible("5 voices are singing")
  wait(1s)
  expect tab.is_visible("Choir III tried 98 ways in") and tab.count(css(".square.pointed")) == 0
  expect verdict(tab) == "The best is 7 beats later, 1 step up: 0 clashes."
}
