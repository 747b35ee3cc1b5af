import test_tabs { BrowserTab, css, open_tab, wait }
import ./page_helpers { shows_line }
import ./songbook { Song }

with test_tabs

test "a friend who opens the link gets the same line, mood and tempo" {
  tab = open_tab("/?line=0123----------------------------")
  tab.click("Ancient")
  tab.type("Tempo", "52")
  tab.click("Copy link")
  link = tab.copied() else ""
  expect link.starts_with("http") and tab.is_visible("The link to your round is copied.")

  friend = open_tab("/?{link.cut('?').1 else ""}", browser: "friend")
  expect shows_line(friend, "0123")
  expect friend.attribute("Ancient", "aria-pressed") == "true" and friend.value("Tempo") == "52"
  expect friend.is_disabled("Undo")
}

test "a reload keeps the latest changes" {
  tab = open_tab("/")
  tab.click("Clear")
  tab.type("Tempo", "100")
  wait(1s)
  tab.reload()
  expect shows_line(tab, "") and tab.value("Tempo") == "100"
}

test "a reload just after an undo doesn't bring back the blank ceiling" {
  tab = open_tab("/?line=0123----------------------------")
  tab.click("Clear")
  tab.press("ctrl+z")
  tab.reload()
  expect shows_line(tab, "0123")
}

test "a damaged line is reported" {
  tab = open_tab("/?line=0129")
  expect shows_line(tab, Song.evensong.spelling)
  expect tab.is_visible("The line in that link is damaged, so here's another.")
}

test "an unknown mood or an impossible tempo doesn't spoil the line" {
  tab = open_tab("/?line=0123----------------------------&mood=cross&tempo=0")
  expect shows_line(tab, "0123")
  expect tab.attribute("Bright", "aria-pressed") == "true" and tab.value("Tempo") == "75"
}

type Edit = raise_note | erase_note | undo | mood(Scale) | tempo(Tempo)
type Edits = List<(Edit, u8)> where it.size <= 5

fn settings(tab: BrowserTab) -> (Text?, List<Text>, Text) {
  line = tab.attribute(css(".line.choir-0 .notes"), "d")
  (line, tab.texts(css(".controls [aria-pressed=true]")), tab.value("Tempo"))
}

test "however soon a reload comes, the page and its address keep every change" (edits: Edits) {
  set_time_limit(120s)
  tab = open_tab("/")
  for (change, delay_ms) in edits {
    match change {
      :raise_note => tab.press_in(css("#ceiling"), "up")
      :erase_note => tab.press_in(css("#ceiling"), "backspace")
      :undo => tab.press("ctrl+z")
      :mood(scale) => tab.click(scale.label)
      :tempo(tempo) => tab.type("Tempo", "{tempo}")
    }

    wait(Duration.from_ms(delay_ms))
  }

  before = settings(tab)
  tab.reload()
  expect settings(tab) == before
  expect settings(open_tab(tab.address(), browser: "friend")) == before
}

test "a change that hasn't reached the address doesn't replace another link's line" {
  tab = open_tab("/")
  tab.click("Ancient")
  tab.click("Clear")
  tab.visit("/?line=0123----------------------------")
  expect shows_line(tab, "0123")
}
