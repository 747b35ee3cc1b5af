import test_tabs { BrowserTab, css, open_blank_tab }
import ./geometry { Point, notes_path, point_at, radius_of }
import ./helpers { tune_of }

pub type Hand = mouse | finger

// Opens a wide window for a mouse, or a phone for a finger.
pub fn open_for(hand: Hand, address: Str = "/") -> BrowserTab {
  tab = open_blank_tab()
  if hand == :finger { tab.add_touch_screen() }
  tab.resize(if hand == :finger { 390 } else { 1440 }, 800)
  tab.visit(address)
  tab
}

// Presses whatever is on top at this point of the target.
pub fn press_at(tab: BrowserTab, hand: Hand, target: Str, x: F64, y: F64) {
  if hand == :finger {
    tab.finger_down(target, x, y)
    tab.finger_up()
  } else {
    tab.point_at(target, x, y)
    tab.pointer_down()
    tab.pointer_up()
  }
}

// The middle of a place, on a step's ring.
fn point_of(place: Int, step: Int) -> Point { point_at(F64(place) + 0.5, radius_of(F64(step))) }

pub fn point_to(tab: BrowserTab, place: Int, step: Int, hand: Hand = :mouse) {
  Point { x, y } = point_of(place, step)
  ceiling = css("#ceiling")
  if hand == :finger { tab.finger_move(ceiling, x, y) } else { tab.point_at(ceiling, x, y) }
}

// Drags through these places and steps, and doesn't let go.
pub fn begin_stroke(tab: BrowserTab, path: [(Int, Int)], hand: Hand = :mouse) {
  Point { x, y } = point_of(path[0].0, path[0].1)
  if hand == :finger {
    tab.finger_down(css("#ceiling"), x, y)
  } else {
    tab.point_at(css("#ceiling"), x, y)
    tab.pointer_down()
  }

  for (place, step) in path[1..] { point_to(tab, place, step, hand) }
}

pub fn let_go(tab: BrowserTab, hand: Hand) {
  if hand == :finger { tab.finger_up() } else { tab.pointer_up() }
}

pub fn draw(tab: BrowserTab, path: [(Int, Int)]) {
  begin_stroke(tab, path)
  tab.pointer_up()
}

// Along the highest ring from half beat 3 to 9, and along the lowest from 17 to 22.
pub const high_stroke = [(2, 8), (5, 8), (8, 8)]
pub const low_stroke = [(16, 0), (19, 0), (21, 0)]

pub fn shows_line(tab: BrowserTab, spelling: Str) -> Bool {
  tab.attribute(css(".line.choir-0 .notes"), "d") == notes_path(tune_of(spelling).melody, 0.0)
}

// The half beats that are marked as kept, counted from 1.
pub fn kept_marks(tab: BrowserTab) -> List<Int> {
  List.filled_by(tab.count(css(".kept")), index => {
    mark = css(".kept:nth-child({index + 1} of .kept)")
    tab.attribute(mark, "data-half-beat")?.to_int() else panic("a mark with no half beat")
  })
}

// The lines under the dome, which begin with the headline and the hint.
pub fn caption(tab: BrowserTab) -> List<Text> { tab.texts(css(".caption p")) }
pub fn headline(tab: BrowserTab) -> Text { caption(tab)[0] }

// The line above the map of entrances.
pub fn verdict(tab: BrowserTab) -> Text {
  [line] = tab.texts(css(".verdict")) else panic("the page doesn't have just one verdict")
  line
}

pub fn picked_choirs(tab: BrowserTab) -> List<Text> {
  tab.texts(css(".numeral[aria-pressed=true]"))
}

pub fn has_style(tab: BrowserTab, selector: Str, style: Str) -> Bool {
  (tab.attribute(css(selector), "style") else "").contains(style)
}
