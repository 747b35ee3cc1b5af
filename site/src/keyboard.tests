import test_tabs { css, open_tab }
import ./page_helpers { kept_marks, shows_line }

with test_tabs

test "a line can be drawn, erased and undone by keys alone" {
  tab = open_tab("/")
  tab.click("Clear")
  tab.focus(css("#ceiling"))
  for key in ["up", "shift+right", "shift+right", "down", "right", "right", "up", "up"] {
    tab.press(key)
  }

  expect shows_line(tab, "332-4")
  expect tab.texts(css("#cursor-reading")) == ["Beat 3: height 5 of 9"]

  for _ in 0..9 { tab.press("up") }
  for key in ["shift+left", "left", "left", "backspace"] { tab.press(key) }
  expect shows_line(tab, "3-288")
  expect tab.texts(css("#cursor-reading")) == ["Beat 1 and a half: a rest"]

  tab.press("ctrl+z")
  expect shows_line(tab, "33288")
  tab.press("ctrl+shift+z")
  expect shows_line(tab, "3-288")
}

test "the cursor crosses the top of the dome both ways, and draws back across it" {
  tab = open_tab("/")
  tab.press_in(css("#ceiling"), "left")
  expect tab.texts(css("#cursor-reading")) == ["Beat 16 and a half: a rest"]
  tab.press("right")
  expect tab.texts(css("#cursor-reading")) == ["Beat 1: height 4 of 9"]
  tab.press("shift+left")
  expect shows_line(tab, "33313344666666--44445577553333-3")
}

test "the space bar sings and pauses" {
  tab = open_tab("/")
  tab.press_in(css("#ceiling"), "space")
  expect tab.is_visible("5 voices are singing")
  tab.press("space")
  expect tab.is_visible("Paused")
}

test "holding the space bar is one press, however often it repeats" {
  tab = open_tab("/")
  tab.focus(css("#ceiling"))
  for headline in ["5 voices are singing", "Paused"] {
    tab.key_down("space")
    for _ in 0..3 {
      tab.key_repeat("space")
      expect tab.is_visible(headline)
    }

    tab.key_up("space")
  }
}

test "holding an arrow goes on drawing" {
  tab = open_tab("/?line=3-------------------------------")
  tab.focus(css("#ceiling"))
  tab.key_down("up")
  tab.key_repeat("up")
  expect shows_line(tab, "5")
}

test "K keeps or frees the note at the cursor, once however long it's held" {
  tab = open_tab("/")
  tab.focus(css("#ceiling"))
  tab.key_down("k")
  tab.key_repeat("k")
  tab.key_up("k")
  expect kept_marks(tab) == [1, 2, 3]
  expect tab.texts(css("#cursor-reading")) == ["Beat 1: height 4 of 9, kept"]

  tab.press("up")
  expect kept_marks(tab) == [2, 3]
  expect tab.texts(css("#cursor-reading")) == ["Beat 1: height 5 of 9"]
  for key in ["down", "k"] { tab.press(key) }
  expect kept_marks(tab) == []
}
