import test_tabs { BrowserTab, css, open_tab }
import ./page_helpers { begin_stroke, caption, draw, high_stroke, kept_marks, shows_line }

with test_tabs

// Evensong, with half beats 7 and 8 kept.
fn open_with_a_kept_note() -> BrowserTab {
  tab = open_tab("/")
  tab.click("Keep")
  draw(tab, [(7, 4)])
  tab
}

test "a tap at any height keeps the note at that angle, and doesn't start the singing" {
  tab = open_tab("/")
  tab.click("Keep")
  expect tab.is_visible("Tap a gold note to keep it from Sweeten, or again to free it.")
  draw(tab, [(14, 4)])
  expect kept_marks(tab) == [] and tab.is_disabled("Undo")
  draw(tab, [(7, each(-2, 9))])
  expect kept_marks(tab) == [7, 8] and shows_line(tab, Song.evensong.spelling)
  expect tab.attribute(css(".kept[data-half-beat='8']"), "transform") == "translate(239 -24)"
  expect tab.is_visible("Press Sing, or draw over the gold line")

  draw(tab, [(6, 4)])
  expect kept_marks(tab) == []
  tab.click("Undo")
  expect kept_marks(tab) == [7, 8]
  tab.click("Redo")
  expect kept_marks(tab) == []
}

test "a reload and a link have the same half beats kept" {
  tab = open_with_a_kept_note()
  tab.reload()
  expect kept_marks(tab) == [7, 8]
  expect kept_marks(open_tab(tab.address(), browser: "friend")) == [7, 8]
}

test "drawing and erasing free just the half beats that they change" {
  tab = open_with_a_kept_note()
  tab.click("Draw")
  begin_stroke(tab, [(7, 4), (6, 5)])
  expect kept_marks(tab) == [8]
  tab.pointer_up()
  expect kept_marks(tab) == [8] and shows_line(tab, "33313354666666--44445577553333--")
  tab.click("Undo")
  expect kept_marks(tab) == [7, 8]

  tab.click("Erase")
  draw(tab, [(7, 4)])
  expect kept_marks(tab) == [7]
}

test "another line frees everything, even if it's the same, and Undo brings it back" {
  set_time_limit(120s)
  tab = open_with_a_kept_note()
  for label in ["Clear", "Lament", "Evensong", "Surprise me"] {
    tab.click(label)
    expect kept_marks(tab) == []
    tab.click("Undo")
    expect kept_marks(tab) == [7, 8] and shows_line(tab, Song.evensong.spelling)
  }

  tab.click("Solemn")
  expect kept_marks(tab) == [7, 8]
}

// The tool that's chosen, and those that are disabled.
fn tools(tab: BrowserTab) -> (Text, List<Text>) {
  (tab.texts(css(".segmented [aria-pressed=true]"))[0], tab.texts(css(".segmented :disabled")))
}

test "erasing the last note chooses Draw, which stays chosen when the line comes back" {
  tab = open_tab("/?line=55------------------------------")
  tab.click("Erase")
  draw(tab, [(0, 5), (1, 5)])
  expect tools(tab) == ("Draw", ["Erase", "Keep"])
  expect caption(tab)
    == ["The ceiling is blank", "Drag around the dome: outward for higher notes, inward for lower."]
  draw(tab, high_stroke)
  expect shows_line(tab, "--8888888")
  for _ in 0..2 { tab.press("ctrl+z") }
  expect shows_line(tab, "55") and tools(tab) == ("Draw", [])
}

test "an Undo or a Redo that leaves the ceiling blank chooses Draw" {
  tab = open_tab("/")
  tab.click("Clear")
  draw(tab, high_stroke)
  for label in ["Keep", "Undo"] { tab.click(label) }
  expect shows_line(tab, "") and tools(tab) == ("Draw", ["Erase", "Keep"])
  for label in ["Undo", "Erase", "Redo"] { tab.click(label) }
  expect shows_line(tab, "") and tools(tab) == ("Draw", ["Erase", "Keep"])
}

test "Erase stays chosen while a stroke that would take the last note can still be abandoned" {
  tab = open_tab("/?line=55------------------------------")
  tab.click("Erase")
  begin_stroke(tab, [(0, 5), (1, 5)])
  expect shows_line(tab, "") and tools(tab) == ("Erase", [])
  tab.press("escape")
  tab.pointer_up()
  expect shows_line(tab, "55") and tools(tab) == ("Erase", [])
}
