// Things to do to the page, as values, so that a test can try each of a list.
import test_tabs { BrowserTab, css }
import ./page_helpers { Hand, begin_stroke, let_go, press_at }

pub type Deed =
  | click(target: Text)
  | tap(target: Text)
  | tap_at(target: Text, x: F64, y: F64)
  | mouse_at(target: Text, x: F64, y: F64)
  | key(Text)
  | key_in(target: Text, key: Text)
  | set(slider: Text, value: Int)
  | stroke(Hand, path: List<(Int, Int)>)
  | abandoned_stroke(Hand, path: List<(Int, Int)>)
  | other_window
  | tap_disabled_undo
  | tap_beside_page
  | drag_tempo

pub fn key_on_ceiling(key: Str) -> Deed { :key_in(css("#ceiling"), key) }

pub fn carry_out(tab: BrowserTab, deeds: [Deed]) {
  for deed in deeds {
    match deed {
      :click(target) => tab.click(target)
      :tap(target) => tab.tap(target)
      :tap_at(target, x, y) => press_at(tab, :finger, target, x, y)
      :mouse_at(target, x, y) => tab.point_at(target, x, y)
      :key(key) => tab.press(key)
      :key_in(target, key) => tab.press_in(target, key)
      :set(slider, value) => tab.type(slider, "{value}")
      :stroke(hand, path) | :abandoned_stroke(hand, path) => {
        begin_stroke(tab, path, hand)
        if deed is :abandoned_stroke(_, _) { tab.press("escape") }
        let_go(tab, hand)
      }
      :other_window => {
        tab.hide()
        tab.show()
      }
      :tap_disabled_undo => {
        expect tab.is_disabled("Undo")
        tools = css(".controls > :first-child")
        (group, undo) = (tab.bounding_box(tools), tab.bounding_box("Undo"))
        press_at(tab, :finger, tools, undo.x - group.x + 20.0, undo.y - group.y + 15.0)
      }
      :tap_beside_page => {
        tab.resize(1000, 800)
        press_at(tab, :finger, css("body"), 20.0, 400.0 - tab.bounding_box(css("body")).y)
      }
      :drag_tempo => {
        before = tab.value("Tempo")
        tab.finger_down("Tempo", 140.0, 12.0)
        tab.finger_move("Tempo", 40.0, 12.0)
        tab.finger_up()
        expect tab.value("Tempo") != before
      }
    }
  }
}
