import test_tabs { BrowserTab, css, open_tab }
import ./deeds { Deed, carry_out }
import ./page_helpers {
  Hand, begin_stroke, draw, high_stroke, kept_marks, let_go, low_stroke, open_for, point_to,
  shows_line,
}
import ./songbook { Song }

with test_tabs

fn open_blank_ceiling() -> BrowserTab {
  tab = open_tab("/")
  tab.click("Clear")
  tab
}

test "a stroke becomes notes, the eraser makes rests, and each can be undone" {
  tab = open_blank_ceiling()
  draw(tab, [(0, 1), (4, 5), (7, 2)])
  expect shows_line(tab, "12345432")
  tab.click("Erase")
  expect tab.is_visible("Drag over the gold line to leave a silence.")
  draw(tab, [(2, 8), (3, 8)])
  expect shows_line(tab, "12--5432")

  // Erasing nothing isn't a step to undo.
  draw(tab, [(20, 4)])
  tab.click("Undo")
  expect shows_line(tab, "12345432")
  tab.click("Undo")
  expect shows_line(tab, "")
  tab.click("Redo")
  expect shows_line(tab, "12345432")
}

test "Escape abandons a stroke" {
  tab = open_blank_ceiling()
  begin_stroke(tab, [(0, 4), (2, 4)])
  expect shows_line(tab, "444")
  expect tab.is_visible("Let go, and the choirs will learn it")
  tab.press("escape")
  point_to(tab, 5, 4)
  tab.pointer_up()
  expect shows_line(tab, "")
}

test "Escape abandons a finger's stroke, whatever was tapped before it" {
  set_time_limit(120s)
  (tapped, line, headline) = each(
    ("", Song.evensong.spelling, "Press Sing, or draw over the gold line"),
    ("Draw", Song.evensong.spelling, "Press Sing, or draw over the gold line"),
    ("Clear", "", "The ceiling is blank"),
    ("Sing", Song.evensong.spelling, "5 voices are singing"),
  )
  tab = open_for(:finger)
  if tapped != "" { tab.tap(tapped) }
  begin_stroke(tab, high_stroke, :finger)
  expect tab.is_visible("Let go, and the choirs will learn it")
  tab.press("escape")
  point_to(tab, 11, 8, :finger)
  tab.finger_up()
  expect shows_line(tab, line) and tab.is_visible(headline)
  expect tab.is_disabled("Undo") == (tapped != "Clear")
}

test "an undo in the middle of a stroke abandons just that stroke, and the next works as usual" {
  set_time_limit(120s)
  with_high_stroke = "33888888866666--44445577553333--"
  tab = open_tab("/")
  draw(tab, high_stroke)
  begin_stroke(tab, low_stroke)
  tab.press("ctrl+z")
  tab.pointer_up()
  expect shows_line(tab, with_high_stroke) and tab.is_disabled("Redo")
  tab.press("ctrl+z")
  expect shows_line(tab, Song.evensong.spelling)

  begin_stroke(tab, low_stroke)
  tab.press("ctrl+z")
  tab.pointer_up()
  expect shows_line(tab, Song.evensong.spelling)
  tab.click("Redo")
  expect shows_line(tab, with_high_stroke)
}

test "the Undo button abandons even the first stroke" {
  tab = open_tab("/")
  begin_stroke(tab, low_stroke)
  tab.tap("Undo")
  tab.pointer_up()
  expect shows_line(tab, Song.evensong.spelling) and tab.is_disabled("Undo")
}

// Evensong with its first note kept, which can be undone, and a new mood to redo.
fn open_with_a_history() -> BrowserTab {
  tab = open_tab("/")
  tab.press_in(css("#ceiling"), "k")
  for label in ["Solemn", "Undo"] { tab.click(label) }
  tab
}

fn expect_no_trace_of_a_stroke(tab: BrowserTab) {
  expect shows_line(tab, Song.evensong.spelling) and kept_marks(tab) == [1, 2, 3]
  expect tab.is_visible("Press Sing, or draw over the gold line")
}

test "a stroke leaves no trace, whichever hand and tool make it and however it's abandoned" {
  set_time_limit(120s)
  hand: Hand = each(:mouse, :finger)
  tab = open_with_a_history()
  for tool in ["Draw", "Erase"] {
    for way in ["escape", "shift+escape", "ctrl+z", "Undo"] {
      tab.click(tool)
      begin_stroke(tab, high_stroke, hand)
      expect kept_marks(tab) == [1, 2]

      // The other hand presses the button.
      if way != "Undo" {
        tab.press(way)
      } else if hand == :finger {
        tab.click(way)
      } else {
        tab.tap(way)
      }

      point_to(tab, 11, 8, hand)
      let_go(tab, hand)
      expect_no_trace_of_a_stroke(tab)
    }
  }

  tab.click("Redo")
  expect tab.attribute("Solemn", "aria-pressed") == "true" and tab.is_disabled("Redo")
  for _ in 0..2 { tab.click("Undo") }
  expect kept_marks(tab) == [] and tab.is_disabled("Undo")
}

// A finger's stroke leaves the focus where it was. Copy link adds a toast, which is the last stop.
test "Escape abandons a stroke wherever the focus is" {
  set_time_limit(240s)
  tab = open_with_a_history()
  tab.click("Copy link")
  tab.focus(css("#ceiling"))
  for _ in 0..40 {
    is_in_toast = tab.count(css("[aria-label=Dismiss]:focus")) == 1
    begin_stroke(tab, [(2, 8), (3, 8)], :finger)
    tab.press("escape")
    tab.finger_up()
    expect_no_trace_of_a_stroke(tab)
    if is_in_toast { return }
    tab.press("tab")
  }

  panic("Tab never reached the toast")
}

test "a press on the singers draws nothing, and nor does the right button" {
  tab = open_blank_ceiling()
  draw(tab, [(3, 17), (5, 4)])
  tab.right_click(css("#ceiling"))
  expect shows_line(tab, "")
}

// The ring of step 4 has a radius of 240.
test "a second finger neither draws nor ends the stroke, and an interruption abandons it" {
  tab = open_blank_ceiling()
  ceiling = css("#ceiling")
  tab.finger_down(ceiling, 20.0, -239.0)
  tab.finger_down(ceiling, -300.0, 10.0, finger: 2)
  tab.finger_move(ceiling, -200.0, 200.0, finger: 2)
  tab.finger_up(finger: 2)
  tab.finger_move(ceiling, 70.0, -230.0)
  expect shows_line(tab, "44")
  tab.cancel_touch()
  expect shows_line(tab, "")
}

test "a stroke is kept if another window takes the focus" {
  tab = open_blank_ceiling()
  begin_stroke(tab, [(0, 4), (2, 4)])
  tab.hide()
  tab.show()
  point_to(tab, 5, 4)
  expect shows_line(tab, "444")
}

test "a stroke outlasts whatever else is done meanwhile, or is one Undo away" {
  set_time_limit(120s)
  interruption: Deed = each(
    :other_window,
    :key("up"),
    :key("backspace"),
    :key("shift+left"),
    :key("space"),
    :key("k"),
    :key("ctrl+shift+z"),
    :tap("Solemn"),
    :tap("Erase"),
    :tap("Keep"),
    :tap("Lament"),
    :tap("Clear"),
  )
  tab = open_tab("/?line=--1-----------------------------")
  begin_stroke(tab, [(4, 4), (6, 4)])
  carry_out(tab, [interruption])
  tab.pointer_up()
  if interruption is :key("up") | :tap("Lament" | "Clear") { tab.click("Undo") }
  expect shows_line(tab, "--1-444")
}
