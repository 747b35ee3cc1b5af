import test_tabs { BrowserTab, css }
import ./geometry { notes_path, point_at, radius_of }
import ./helpers { tune_of }

// Moves the pointer to the middle of a place, on a step's ring.
pub fn point_to(tab: BrowserTab, place: Int, step: Int) {
  point = point_at(F64(place) + 0.5, radius_of(F64(step)))
  tab.point_at(css("#ceiling"), point.x, point.y)
}

// Draws one stroke through these places and steps.
pub fn draw(tab: BrowserTab, path: [(Int, Int)]) {
  point_to(tab, path[0].0, path[0].1)
  tab.pointer_down()
  for (place, step) in path[1..] { point_to(tab, place, step) }
  tab.pointer_up()
}

pub fn shows_line(tab: BrowserTab, spelling: Str) -> Bool {
  tab.attribute(css(".line.choir-0 .notes"), "d") == notes_path(tune_of(spelling).melody, 0.0)
}

// The half beats that are marked as kept, counted from 1.
pub fn kept_marks(tab: BrowserTab) -> List<Int> {
  List.filled_by(tab.count(css(".kept")), index => {
    mark = css(".kept:nth-child({index + 1} of .kept)")
    tab.attribute(mark, "data-half-beat")?.to_int() else panic("a mark with no half beat")
  })
}

pub fn picked_choirs(tab: BrowserTab) -> List<Text> {
  tab.texts(css(".numeral[aria-pressed=true]"))
}

pub fn has_style(tab: BrowserTab, selector: Str, style: Str) -> Bool {
  (tab.attribute(css(selector), "style") else "").contains(style)
}
