import test_tabs { BrowserTab, css, open_tab, wait }
import ./page_helpers { shows_line }
import ./songbook { Song }

with test_tabs

test "a friend who opens the link gets the same line, mood and tempo" {
  tab = open_tab("/?line=0123----------------------------")
  tab.click("Ancient")
  tab.type("Tempo", "52")
  tab.click("Copy link")
  link = tab.copied() else ""
  expect link.starts_with("http") and tab.is_visible("The link to your round is copied.")

  friend = open_tab("/?{link.cut('?').1 else ""}", browser: "friend")
  expect shows_line(friend, "0123")
  expect friend.attribute("Ancient", "aria-pressed") == "true" and friend.value("Tempo") == "52"
  expect friend.is_disabled("Undo")
}

test "a reload keeps the latest changes, even if nothing can be stored" {
  tab = open_tab("/")
  tab.set_storage_full(each(false, true))
  tab.click("Clear")
  tab.type("Tempo", "100")
  wait(1s)
  tab.reload()
  expect shows_line(tab, "") and tab.value("Tempo") == "100"
}

test "a reload just after an undo doesn't bring back the blank ceiling" {
  tab = open_tab("/?line=0123----------------------------")
  tab.click("Clear")
  tab.press("ctrl+z")
  tab.reload()
  expect shows_line(tab, "0123")
}

test "a damaged line is reported" {
  tab = open_tab("/?line=0129")
  expect shows_line(tab, Song.evensong.spelling)
  expect tab.is_visible("The line in that link is damaged, so here's another.")
}

test "an unknown mood or an impossible tempo doesn't spoil the line" {
  tab = open_tab("/?line=0123----------------------------&mood=cross&tempo=0")
  expect shows_line(tab, "0123")
  expect tab.attribute("Bright", "aria-pressed") == "true" and tab.value("Tempo") == "75"
}

type Edit = raise_note | erase_note | undo | mood(Scale) | tempo(Tempo)

fn settings(tab: BrowserTab) -> (Text?, List<Text>, Text) {
  line = tab.attribute(css(".line.choir-0 .notes"), "d")
  (line, tab.texts(css(".controls [aria-pressed=true]")), tab.value("Tempo"))
}

// The address is written at 0 ms and at 400 ms, so the change comes in either of its rests.
test "however soon a reload comes, the page and its address keep every kind of change" {
  set_time_limit(120s)
  change: Edit = each(:raise_note, :erase_note, :undo, :mood(:open), :tempo(110))
  tab = open_tab("/")
  for _ in 0..2 { tab.press_in(css("#ceiling"), "up") }
  wait(each(0ms, 500ms))
  match change {
    :raise_note => tab.press("up")
    :erase_note => tab.press("backspace")
    :undo => tab.press("ctrl+z")
    :mood(scale) => tab.click(scale.label)
    :tempo(tempo) => tab.type("Tempo", "{tempo}")
  }

  before = settings(tab)
  tab.reload()
  expect settings(tab) == before
  expect settings(open_tab(tab.address(), browser: "friend")) == before
}

test "a change that hasn't reached the address doesn't replace another link's line" {
  tab = open_tab("/")
  tab.click("Ancient")
  tab.click("Clear")
  tab.visit("/?line=0123----------------------------")
  expect shows_line(tab, "0123")
}
