import test_tabs { BrowserTab, css, open_tab }
import ./page_helpers { draw, kept_marks, point_to, shows_line }

with test_tabs

// Evensong, with half beats 7 and 8 kept.
fn open_with_a_kept_note() -> BrowserTab {
  tab = open_tab("/")
  tab.click("Keep")
  draw(tab, [(7, 4)])
  tab
}

test "a tap at any height keeps the note at that angle, and doesn't start the singing" {
  tab = open_tab("/")
  tab.click("Keep")
  expect tab.is_visible("Tap a gold note to keep it from Sweeten, or again to free it.")
  draw(tab, [(14, 4)])
  expect kept_marks(tab) == [] and tab.is_disabled("Undo")
  draw(tab, [(7, each(-2, 9))])
  expect kept_marks(tab) == [7, 8] and shows_line(tab, Song.evensong.spelling)
  expect tab.attribute(css(".kept[data-half-beat='8']"), "transform") == "translate(239 -24)"
  expect tab.is_visible("Press Sing, or draw over the gold line")

  draw(tab, [(6, 4)])
  expect kept_marks(tab) == []
  tab.click("Undo")
  expect kept_marks(tab) == [7, 8]
  tab.click("Redo")
  expect kept_marks(tab) == []
}

test "a reload and a link have the same half beats kept" {
  tab = open_with_a_kept_note()
  tab.reload()
  expect kept_marks(tab) == [7, 8]
  expect kept_marks(open_tab(tab.address(), browser: "friend")) == [7, 8]
}

test "drawing and erasing free just the half beats that they change" {
  tab = open_with_a_kept_note()
  tab.click("Draw")
  point_to(tab, 7, 4)
  tab.pointer_down()
  point_to(tab, 6, 5)
  expect kept_marks(tab) == [8]
  tab.pointer_up()
  expect kept_marks(tab) == [8] and shows_line(tab, "33313354666666--44445577553333--")
  tab.click("Undo")
  expect kept_marks(tab) == [7, 8]

  tab.click("Erase")
  draw(tab, [(7, 4)])
  expect kept_marks(tab) == [7]
}

test "another line frees everything, even if it's the same, and Undo brings it back" {
  set_time_limit(120s)
  tab = open_with_a_kept_note()
  for label in ["Clear", "Lament", "Evensong", "Surprise me"] {
    tab.click(label)
    expect kept_marks(tab) == []
    tab.click("Undo")
    expect kept_marks(tab) == [7, 8] and shows_line(tab, Song.evensong.spelling)
  }

  tab.click("Solemn")
  expect kept_marks(tab) == [7, 8]
}
