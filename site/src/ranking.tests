import test_tabs { BrowserTab, css, open_tab, wait }
import ./deeds { Deed, carry_out, key_on_ceiling }
import ./entrances { Tune }
import ./geometry { Point, line_path }
import ./page_helpers {
  draw, has_style, high_stroke, open_for, picked_choirs, press_at, shows_line, verdict,
}
import ./round { Round }
import ./scale { Scale }
import ./songbook { Song }
import ./words { delay_words, shift_words }

with test_tabs

const map = ".ranking"
const best = "The best is 4 beats later, 3 steps up: 0 clashes."
const thirteen = "13 beats later, 1 step down: 5 clashes."
const two = "2 beats later, as drawn: 3 clashes."

fn middle_of(delay: Int, shift: Int) -> (F64, F64) {
  (F64(left_of(shift) + square_width / 2), F64(top_of(delay) + square_height / 2))
}

fn tap_square(tab: BrowserTab, delay: Int, shift: Int) {
  (x, y) = middle_of(delay, shift)
  press_at(tab, :finger, css(map), x, y)
}

fn mouse_over(delay: Int, shift: Int) -> Deed {
  (x, y) = middle_of(delay, shift)
  :mouse_at(css(map), x, y)
}

// Pulls the page down from this point of the target, and sees that it has scrolled.
fn swipe(tab: BrowserTab, target: Str, x: F64, y: F64) {
  tab.finger_down(target, x, y)
  before = tab.bounding_box(target).y
  tab.finger_move(target, x, y + 100.0)

  // How far Chromium scrolls for the same move varies with real time, so it may need another pull.
  if tab.bounding_box(target).y <= before + 50.0 { tab.finger_move(target, x, y + 100.0) }
  tab.finger_up()
  expect tab.bounding_box(target).y > before + 50.0
}

// The half beats where the dome marks a clash, counted from 1.
fn clash_marks(tab: BrowserTab) -> List<Int> {
  dome = tab.bounding_box(css("#ceiling"))
  tab.bounding_boxes(css(".clash circle")).map(mark => {
    x = mark.x + mark.width / 2.0 - dome.x - dome.width / 2.0
    y = mark.y + mark.height / 2.0 - dome.y - dome.height / 2.0
    Point { x, y }.place() + 1
  })
}

test "picking a choir shows what it chose from, and marks its clashes" {
  tab = open_tab("/")
  tab.click("Choir IV")
  expect tab.is_visible("Choir IV tried 91 ways in") and tab.count(css(".square")) == 91
  expect verdict(tab) == "The best is 10 beats later, 1 step down: 2 clashes."
  expect tab.texts(css(".square")).filter_map(text => text.to_int()).min() == 2
  expect tab.attribute(css(".square.best"), "transform") == "translate(114 170)"
  expect tab.texts(css(".taken")) == ["taken by choir II", "taken by choir III"]
  expect tab.attribute(css(".taken.choir-1"), "y") == "76"
  expect tab.texts(css(".axis[x='133']")) == ["↓1"] and tab.texts(css(".axis[y='178']")) == ["10"]
  expect has_style(tab, ".square.best", "--harshness: 0%")
  expect tab.count(css(".marked.choir-3")) == 1

  tab.click("Choir VII")
  expect tab.texts(css(".clash")) == ["1", "1", "3", "3"]
  tab.click("Choir VII")
  expect tab.count(css(".marked")) == 0 and tab.is_visible("Choir II tried 105 ways in")
  tab.click("Open")
  expect tab.is_visible("Choir II tried 75 ways in")
}

// A beat late, the copy's first note meets the lead's second, on the third and fourth ticks.
test "pointing at a square shows where that entrance would clash" {
  tab = open_tab("/")
  tab.click("Clear")
  draw(tab, [(0, 3), (1, 3), (2, 4), (3, 4)])
  carry_out(tab, [mouse_over(1, 0)])
  expect tab.attribute(css(".square.pointed"), "transform") == "translate(152 17)"
  expect verdict(tab) == "1 beat later, as drawn: 2 clashes."
  expect tab.texts(css(".clash")) == ["1", "1"]
  expect tab.attribute(css(".clash:first-of-type"), "transform") == "translate(104 -194)"
  tab.hover(css("h1"))
  expect tab.count(css(".clash")) == 0
}

test "the ranking follows the choir that's about to enter" {
  set_time_limit(120s)
  tab = open_tab("/")
  tab.click("Sing")
  wait(4s)
  expect tab.is_visible("Choir III tried 98 ways in")
  wait(30s)
  expect tab.is_visible("Choir VIII tried 63 ways in")
}

test "Tab reaches the map of entrances, and an arrow points at a square" {
  tab = open_tab("/")
  tab.press_in("Choir VIII", "tab")
  tab.press("left")
  expect verdict(tab) == "4 beats later, 2 steps up: 7 clashes."
  expect tab.count(css(".clash")) == 7 and tab.texts(css(".square.pointed")) == ["7"]
  tab.press("shift+tab")
  expect tab.count(css(".clash, .square.pointed")) == 0
}

// This snakes along the columns from the top left corner, and presses on past every edge.
test "the arrow keys visit every entrance on the map, and no other" {
  set_time_limit(120s)
  (scale, choir) = each((Scale.bright, 7), (Scale.open, 3))
  tune = Tune { ..Song.evensong.tune(), scale }
  tab = open_tab("/?line={tune.melody.spelling()}&mood={scale.name}")
  tab.click("Choir {numeral(choir)}")
  tab.press_in("Choir VIII", "tab")
  for _ in 0..7 { tab.press("left") }
  for _ in 0..15 { tab.press("up") }

  var seen = Set<Text>()
  for column in 0..7 {
    for _ in choir..16 {
      seen.add(verdict(tab))
      tab.press(if column % 2 == 0 { "down" } else { "up" })
    }

    tab.press("right")
  }

  expect seen == Set.of(Round(tune).ranking(choir).map(trial => "{trial_words(trial)}."))
}

test "Home and End go to the top and the bottom of the best square's column" {
  tab = open_tab("/")
  tab.press_in(css(map), "home")
  expect verdict(tab) == "1 beat later, 3 steps up: 9 clashes."
  tab.press("end")
  expect verdict(tab) == "15 beats later, 3 steps up: 9 clashes."
}

test "choir I stands out when it's picked, and the map behaves as if none were" {
  set_time_limit(120s)
  tab = open_tab("/")
  tab.click("Choir IV")
  tab.click("Choir I")
  expect picked_choirs(tab) == ["I"] and tab.count(css(".copies.behind")) == 1
  expect tab.attribute(css(".marked.choir-0 > path"), "d")
    == line_path(Song.evensong.tune().melody, 0.0)
  expect tab.count(css(".marked")) == 1 and tab.count(css(".clash")) == 0
  expect tab.is_visible("Choir II tried 105 ways in")

  tab.press_in("Choir VIII", "tab")
  tab.press("left")
  expect verdict(tab) == "4 beats later, 2 steps up: 7 clashes."
  expect tab.count(css(".marked.choir-1 .clash")) == 7

  tab.click("Sing")
  wait(31s)
  expect tab.is_visible("Choir VIII tried 63 ways in")
  tab.click("Choir I")
  expect picked_choirs(tab) == [] and tab.count(css(".marked, .behind")) == 0
}

test "a tapped square stays shown through a swipe, until another is tapped or it's tapped again" {
  set_time_limit(120s)
  tab = open_for(:finger)
  tap_square(tab, 13, -1)
  expect verdict(tab) == thirteen and tab.texts(css(".square.pointed")) == ["5"]

  (x, y) = middle_of(3, 2)
  swipe(tab, css(map), x, y)
  swipe(tab, css("tbody tr:nth-child(4)"), 120.0, 10.0)
  expect picked_choirs(tab) == [] and verdict(tab) == thirteen
  expect clash_marks(tab) == [7, 8, 27, 28, 29]

  tap_square(tab, 2, 0)
  expect verdict(tab) == two
  tap_square(tab, 2, 0)
  expect verdict(tab) == best and tab.count(css(".clash, .square.pointed")) == 0
  expect tab.texts(css(".ranking + p"))[0].contains("tap")
}

// At this tempo, choir II joins after six seconds.
test "a tapped square stays shown until the map turns to the next choir" {
  set_time_limit(120s)
  tab = open_for(:finger)
  tab.type("Tempo", "40")
  tab.tap("Sing")
  tap_square(tab, 13, -1)
  wait(5500ms)
  expect verdict(tab) == thirteen and tab.is_visible("5 voices are singing")
  wait(1s)
  expect tab.is_visible("Choir III tried 98 ways in") and tab.count(css(".square.pointed")) == 0
  expect verdict(tab) == "The best is 7 beats later, 1 step up: 0 clashes."
}

// Does these things after a tap on the square for 13 beats and one step down.
fn after_tap(deeds: [Deed]) -> BrowserTab {
  tab = open_for(:finger)
  tap_square(tab, 13, -1)
  expect verdict(tab) == thirteen
  carry_out(tab, deeds)
  tab
}

test "a tap on anything else puts a tapped square away, even if it does nothing more" {
  set_time_limit(120s)
  deed: Deed = each(
    :tap(css("h1")),
    :tap("Draw"),
    :tap("Tempo"),
    :tap("Choir II"),
    :tap_disabled_undo,
    :tap_at(css(map), 5.0, 100.0),  // This is on the axis.
    :tap_beside_page,
  )
  expect verdict(after_tap([deed])) == best
}

test "a tapped square goes when the map turns, and doesn't come back when it turns back" {
  set_time_limit(120s)
  deeds: List<Deed> = each(
    [:click("Choir IV"), :click("Choir IV")],
    [:click("Solemn"), :click("Bright")],
    [:click("Clear"), :click("Undo")],
    [key_on_ceiling("up"), key_on_ceiling("down")],
    [:stroke(:finger, high_stroke), :click("Undo")],
  )
  tab = after_tap(deeds[..1])
  expect tab.count(css(".square.pointed")) == 0
  carry_out(tab, deeds[1..])
  expect verdict(tab) == best
}

test "a tapped square outlasts whatever isn't a tap and doesn't turn the map" {
  set_time_limit(120s)
  deeds: List<Deed> = each(
    [:click("Choir II"), :click("Choir I"), :click("Evensong")],
    [:key_in(css(map), "shift+tab"), key_on_ceiling("k")],
    [:set("Choirs", 3), :drag_tempo],
    [:abandoned_stroke(:finger, high_stroke)],
    [mouse_over(13, -1), :click("Draw")],
  )
  expect verdict(after_tap(deeds)) == thirteen
}

test "the mouse or the keys take over from a tap, and their square goes when they leave" {
  set_time_limit(120s)
  (deed, shown): (Deed, Text) = each(
    (mouse_over(2, 0), "2 beats later, as drawn"),
    (:key_in(css(map), "right"), "13 beats later, as drawn"),
  )
  tab = after_tap([deed])
  expect verdict(tab).starts_with(shown)
  tab.click("Draw")
  expect verdict(tab) == best
}

test "a mouse that's at rest doesn't take over when a swipe brings another square under it" {
  set_time_limit(120s)
  tab = after_tap([mouse_over(9, 1)])
  tap_square(tab, 13, -1)
  (x, y) = middle_of(3, 2)
  swipe(tab, css(map), x, y)
  wait(1s)
  expect verdict(tab) == thirteen
  carry_out(tab, [mouse_over(3, 1)])
  expect verdict(tab) == "3 beats later, 1 step up: 6 clashes."
}

test "a click doesn't keep a square shown" {
  tab = open_for(:mouse)
  (x, y) = middle_of(13, -1)
  press_at(tab, :mouse, css(map), x, y)
  expect verdict(tab) == thirteen
  tab.hover(css("h1"))
  expect verdict(tab) == best
}

test "a tap shows just its own square, and changes neither the line, the pick nor the singing" {
  set_time_limit(120s)
  tab = open_for(:finger)
  tab.tap("Choir IV")
  for (delay, shift) in [(1, -3), (1, 3), (15, -3), (15, 3), (10, -1), (8, 0)] {
    tap_square(tab, delay, shift)
    expect verdict(tab).starts_with("{delay_words(delay)}, {shift_words(shift)}: ")
    expect picked_choirs(tab) == ["IV"] and shows_line(tab, Song.evensong.spelling)
    expect tab.is_visible("Press Sing, or draw over the gold line") and tab.is_disabled("Undo")
  }
}
