import test_tabs { BrowserTab, css, open_tab, wait }
import ./deeds { Deed, carry_out }
import ./page_helpers { kept_marks, shows_line }
import ./songbook { Song }

with test_tabs

test "a friend who opens the link gets the same line, mood, tempo, choirs and kept notes" {
  tab = open_tab("/?line=0123----------------------------")
  tab.click("Ancient")
  tab.type("Tempo", "52")
  tab.type("Choirs", "4")
  tab.press_in(css("#ceiling"), "right")
  tab.press("k")
  tab.click("Copy link")
  link = tab.copied() else ""
  expect link.starts_with("http") and tab.is_visible("The link to your round is copied.")

  friend = open_tab("/?{link.cut('?').1 else ""}", browser: "friend")
  expect shows_line(friend, "0123")
  expect friend.attribute("Ancient", "aria-pressed") == "true" and friend.value("Tempo") == "52"
  expect friend.value("Choirs") == "4" and kept_marks(friend) == [2]
  expect friend.is_disabled("Undo")
}

test "a reload keeps the latest changes, even if nothing can be stored" {
  tab = open_tab("/")
  tab.set_storage_full(each(false, true))
  tab.click("Clear")
  tab.type("Tempo", "100")
  wait(1s)
  tab.reload()
  expect shows_line(tab, "") and tab.value("Tempo") == "100"
}

test "a reload just after an undo doesn't bring back the blank ceiling" {
  tab = open_tab("/?line=0123----------------------------")
  tab.click("Clear")
  tab.press("ctrl+z")
  tab.reload()
  expect shows_line(tab, "0123")
}

test "a damaged line is reported" {
  tab = open_tab("/?line=0129")
  expect shows_line(tab, Song.evensong.spelling)
  expect tab.is_visible("The line in that link is damaged, so here's another.")
}

test "an unknown mood or an impossible tempo doesn't spoil the line" {
  tab = open_tab("/?line=0123----------------------------&mood=cross&tempo=0")
  expect shows_line(tab, "0123")
  expect tab.attribute("Bright", "aria-pressed") == "true" and tab.value("Tempo") == "75"
}

test "a link opens with eight choirs, or with nothing kept, if that part is missing or damaged" {
  set_time_limit(120s)
  kept = "0110".pad_end(32, fill: '0')
  (rest, choirs, marks): (Text, Text, List<Int>) = each(
    ("", "8", []),
    ("&choirs=1", "1", []),
    ("&choirs=0&kept={kept}", "8", [2, 3]),
    ("&choirs=9&kept={kept[..31]}", "8", []),
    ("&choirs=few&kept={kept.replace("1", "k")}", "8", []),
    ("&choirs=5&kept={"1".repeat(32)}", "5", []),
  )
  tab = open_tab("/?line=0123----------------------------&mood=open&tempo=60{rest}")
  expect tab.value("Choirs") == choirs and kept_marks(tab) == marks
  expect shows_line(tab, "0123") and tab.value("Tempo") == "60"
}

test "an address and a draft are spelled just so, and a draft with every setting opens" {
  (line, kept) = ("0123".pad_end(32, fill: '-'), "0110".pad_end(32, fill: '0'))
  tab = open_tab("/")
  tab.store(:tab, "draft", "/ {line} open 60 5 {kept}")
  tab.reload()
  address = "/?line={line}&mood=open&tempo=60&choirs=5&kept={kept}"
  expect tab.address() == address
  expect tab.stored(:tab, "draft") == "{address} {line} open 60 5 {kept}"
}

test "a draft that was saved before links had choirs and kept notes still opens" {
  tab = open_tab("/")
  tab.store(:tab, "draft", "/ 0123---------------------------- open 60")
  tab.reload()
  expect shows_line(tab, "0123") and tab.value("Tempo") == "60"
  expect tab.value("Choirs") == "8" and kept_marks(tab) == []
}

fn settings(tab: BrowserTab) -> (Text?, List<Text>, Text, Text, List<Int>) {
  line = tab.attribute(css(".line.choir-0 .notes"), "d")
  pressed = tab.texts(css(".controls [aria-pressed=true]"))
  (line, pressed, tab.value("Tempo"), tab.value("Choirs"), kept_marks(tab))
}

// The address is written at 0 ms and at 400 ms, so the change comes in either of its rests.
test "however soon a reload comes, the page and its address keep every kind of change" {
  set_time_limit(120s)
  change: Deed = each(
    :key("up"),
    :key("backspace"),
    :key("k"),
    :key("ctrl+z"),
    :click("Open"),
    :set("Tempo", 110),
    :set("Choirs", 3),
  )
  tab = open_tab("/")
  for _ in 0..2 { tab.press_in(css("#ceiling"), "up") }
  wait(each(0ms, 500ms))
  carry_out(tab, [change])

  before = settings(tab)
  tab.reload()
  expect settings(tab) == before
  expect settings(open_tab(tab.address(), browser: "friend")) == before
}

test "a change that hasn't reached the address doesn't replace another link's line" {
  tab = open_tab("/")
  tab.click("Ancient")
  tab.click("Clear")
  tab.visit("/?line=0123----------------------------")
  expect shows_line(tab, "0123")
}
