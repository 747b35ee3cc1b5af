import test_tabs { css, open_tab, wait }
import ./page_helpers { draw, headline, picked_choirs }

with test_tabs

test "the page says that a pick can be heard, and picking neither starts nor stops the singing" {
  set_time_limit(120s)
  tab = open_tab("/")
  expect tab.texts(css(".choirs p"))[0].contains("Pick a choir to hear it")
  tab.click("Choir IV")
  expect headline(tab) == "Press Sing, or draw over the gold line"
  for (button, state) in [("Sing", "5 voices are singing"), ("Pause", "Paused")] {
    tab.click(button)
    for choir in ["Choir I", "Choir I", "Choir IV"] {
      tab.click(choir)
      expect headline(tab) == state
    }
  }
}

test "a pick lasts through every change to the round, until the ceiling is blank" {
  set_time_limit(120s)
  tab = open_tab("/?line=55------------------------------&tempo=60")
  tab.click("Sing")
  tab.click("Choir III")
  draw(tab, [(4, 2), (7, 2)])
  for button in ["Pause", "Sing", "Start again from one choir", "Lament", "Undo", "Redo", "Open"] {
    tab.click(button)
    expect picked_choirs(tab) == ["III"]
  }

  tab.click("Clear")
  tab.click("Undo")
  expect tab.count(css("tbody tr")) == 8 and picked_choirs(tab) == []
}

test "a pick lasts through Sweeten and a new mood, but Undo, a reload and a link don't carry it" {
  set_time_limit(120s)
  tab = open_tab("/")
  tab.click("Choir VI")
  expect tab.is_disabled("Undo")
  tab.click("Sweeten")
  wait(100ms)
  expect tab.is_visible("The total fell from 30 to 12.")
  tab.click("Solemn")
  wait(1s)
  expect picked_choirs(tab) == ["VI"]

  by_link = open_tab(tab.address())
  tab.reload()
  for opened in [tab, by_link] {
    expect opened.attribute("Solemn", "aria-pressed") == "true" and picked_choirs(opened) == []
  }
}
