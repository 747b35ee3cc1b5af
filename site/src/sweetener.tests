import test_tabs { BrowserTab, css, open_tab, wait }
import ./deeds { Deed, carry_out, key_on_ceiling }
import ./geometry { notes_path }
import ./helpers { tune_of }
import ./page_helpers { begin_stroke, kept_marks, shows_line }
import ./songbook { Song }

with test_tabs

fn shown_total(tab: BrowserTab) -> Int? { tab.texts(css("#total strong"))[0].to_int() }
fn outcome(tab: BrowserTab) -> List<Text> { tab.texts(css("#outcome p")) }

fn press_and_wait(tab: BrowserTab) {
  tab.click("Sweeten")
  wait(100ms)
}

const sweeter_evensong = "33313333666666--44444477553333--"
const evensong_fell = "The total fell from 30 to 12."
const nothing_better = "Sweeten found nothing better."

test "the total counts as many choirs as the slider asks for" {
  tab = open_tab("/")
  expect tab.texts(css("#total")) == ["30 clashes in total"]
  for (choirs, clashes) in [(7, 19), (5, 5), (3, 0), (1, 0)] {
    tab.type("Choirs", "{choirs}")
    expect shown_total(tab) == clashes and tab.is_disabled("Sweeten") == (clashes == 0)
  }
}

test "Sweeten is one change, and shows how the total fell and what moved" {
  tab = open_tab("/")
  tab.click("Sweeten")
  expect outcome(tab) == ["Sweetening…"] and tab.attribute("Sweeten", "aria-busy") == "true"
  wait(100ms)
  expect shows_line(tab, sweeter_evensong) and shown_total(tab) == 12
  expect outcome(tab) == [evensong_fell] and tab.attribute("Sweeten", "aria-busy") != "true"
  expect tab.attribute(css(".vacated"), "d")
    == notes_path(tune_of("------44------------55").melody, 0.0)
  expect tab.texts(css("tbody tr :nth-child(2)"))[1..].map(text => text.cut(' ').0.to_int())
    == [1, 2, 4, 3, 12, 7, 8]
  expect tab.is_visible("Press Sing, or draw over the gold line")

  tab.click("Undo")
  expect shows_line(tab, Song.evensong.spelling) and shown_total(tab) == 30
  expect tab.is_disabled("Undo") and outcome(tab) == []
  tab.click("Redo")
  expect shown_total(tab) == 12 and outcome(tab) == [] and tab.count(css(".vacated")) == 0
}

test "a second press can go further in the Open mood" {
  set_time_limit(120s)
  tab = open_tab("/?line=65556777654555432123321112444444&mood=open")
  press_and_wait(tab)
  expect outcome(tab) == ["The total fell from 136 to 2."]
  press_and_wait(tab)
  expect outcome(tab) == ["The total fell from 2 to 0."] and tab.is_disabled("Sweeten")
  expect shows_line(tab, "74447777552555533033311111444444")
  expect tab.attribute(css(".vacated"), "d") == notes_path(tune_of("----------3").melody, 0.0)
}

test "a note that's held across the top of the dome may part there" {
  tab = open_tab("/?line=33334444555566667777666655553333&mood=bright")
  press_and_wait(tab)
  expect shows_line(tab, "33334444555566667777666655554444")
  expect outcome(tab) == ["The total fell from 108 to 32."]
}

test "a line that's sweetened for four choirs has a link that opens with four" {
  set_time_limit(120s)
  tab = open_tab("/?line=65556777654555432123321112444444")
  tab.type("Choirs", "4")
  press_and_wait(tab)
  wait(1s)
  friend = open_tab(tab.address(), browser: "friend")
  expect shows_line(friend, "65557777653555332114411112444444")
  expect friend.value("Choirs") == "4" and shown_total(friend) == 7
}

test "if no move helps, the page says so, and there's nothing to undo" {
  tab = open_tab("/?line={Song.tallis.spelling}")
  press_and_wait(tab)
  expect outcome(tab) == [nothing_better] and tab.is_disabled("Undo")
  expect shows_line(tab, Song.tallis.spelling) and shown_total(tab) == 48
  tab.press_in(css("#ceiling"), "k")
  expect outcome(tab) == []
}

test "a kept note stays where it is, and stays kept" {
  tab = open_tab("/?line={Song.evensong.spelling}&kept={"00000011".pad_end(32, fill: '0')}")
  press_and_wait(tab)
  expect shows_line(tab, "33313344666666--44444477553333--") and kept_marks(tab) == [7, 8]
  expect outcome(tab) == ["The total fell from 30 to 27."]
}

test "the fall is shown until the line, the mood or the number of choirs changes" {
  set_time_limit(120s)
  (deeds, expected): (List<Deed>, List<Text>) = each(
    ([key_on_ceiling("up")], []),
    ([:click("Solemn")], []),
    ([:click("Solemn"), :click("Bright")], []),
    ([:set("Choirs", 7)], []),
    ([key_on_ceiling("k")], [evensong_fell]),
    ([:abandoned_stroke(:mouse, [(0, 8)])], [evensong_fell]),
    ([:set("Tempo", 60)], [evensong_fell]),
    ([:click("Sweeten")], [evensong_fell, nothing_better]),
  )
  tab = open_tab("/")
  press_and_wait(tab)
  carry_out(tab, deeds)
  wait(10s)
  expect outcome(tab) == expected and tab.count(css(".vacated")) == min(expected.size, 1)
}

test "the answer is dropped if a stroke begins first, or if what it depends on changes" {
  set_time_limit(120s)
  evensong = Song.evensong.spelling
  (deeds, line, expected): (List<Deed>, Text, List<Text>) = each(
    ([key_on_ceiling("up")], "43313344666666--44445577553333--", []),
    ([:click("Solemn")], evensong, []),
    ([:click("Solemn"), :click("Bright")], evensong, []),
    ([:set("Choirs", 7)], evensong, []),
    ([key_on_ceiling("k")], evensong, []),
    ([:abandoned_stroke(:mouse, [(0, 8)])], evensong, []),
    ([:set("Tempo", 60)], sweeter_evensong, [evensong_fell]),
    ([:click("Sweeten")], sweeter_evensong, [evensong_fell]),
  )
  tab = open_tab("/")
  tab.click("Sweeten")
  carry_out(tab, deeds)
  wait(1s)
  expect shows_line(tab, line) and outcome(tab) == expected
}

test "a stroke that's under way is finished, and sweetened with the rest" {
  tab = open_tab("/?line=33313344666666--44445577553331--")
  begin_stroke(tab, [(29, 3)])
  tab.tap("Sweeten")
  tab.pointer_up()
  wait(100ms)
  expect shows_line(tab, sweeter_evensong)
  tab.click("Undo")
  expect shows_line(tab, Song.evensong.spelling)
}

test "Sweeten neither stops the singing nor ends a pause" {
  set_time_limit(120s)
  (label, headline) = each(("Draw", "5 voices are singing"), ("Pause", "Paused"))
  tab = open_tab("/")
  tab.click("Sing")
  tab.click(label)
  press_and_wait(tab)
  expect shows_line(tab, sweeter_evensong) and tab.is_visible(headline)
}

test "the answer doesn't move the controls below it" {
  tab = open_tab("/")
  tab.resize(1440, 900)
  before = tab.bounding_box("Solemn").y
  press_and_wait(tab)
  expect outcome(tab) == [evensong_fell] and (tab.bounding_box("Solemn").y - before).abs() < 0.5
}
