import test_tabs { BrowserTab, becomes_true, css, open_tab, wait }
import ./helpers { tune_of }
import ./page_helpers { caption, draw, has_style, headline, shows_line }
import ./round { Round }

with test_tabs

// At this tempo a beat is a second. The tests look a quarter of a second after each one.
fn start_singing() -> BrowserTab {
  tab = open_tab("/")
  tab.type("Tempo", "60")
  tab.click("Sing")
  wait(250ms)
  tab
}

fn open_mouths(tab: BrowserTab) -> Int { tab.count(css(".singer[data-syllable]")) }

// Evensong's delays are 4, 7, 10, 13, 3, 14 and 5, in a lap of 16 beats.
test "each choir enters on the beat that the caption promises" {
  set_time_limit(120s)
  tab = start_singing()
  expect open_mouths(tab) == 5
  for index, (name, beats) in [
    ("II", 4), ("III", 3), ("IV", 3), ("V", 3), ("VI", 6), ("VII", 11), ("VIII", 7),
  ] {
    voices = "{5 * (index + 1)} voices are singing"
    expect caption(tab) == [voices, "Choir {name} enters in {beats} beats."]
    wait(1s * (beats - 1) + 500ms)
    expect caption(tab) == [voices, "Choir {name} enters in 1 beat."]
    expect tab.count(css(".line.joined")) == index + 1
    wait(500ms)
  }

  expect headline(tab) == "40 voices are singing"
  expect tab.count(css(".gallery.joined")) == 8
}

// On the fifth beat the lead is on step 6. The second choir begins on step 3, shifted up by 3.
test "the beam and the mouths show what's being sung" {
  set_time_limit(120s)
  tab = start_singing()
  wait(4s)
  expect has_style(tab, ".beam", "rotate: 90deg")
  expect has_style(tab, ".spark.choir-0", "-294px")
    and has_style(tab, ".spark.choir-1", "-301.29px")
  expect tab.count(css(".choir-1 [data-syllable=al]")) == 5
  wait(1500ms)
  expect tab.count(css(".choir-0 [data-syllable=al]")) == 5
  expect tab.count(css(".choir-1 [data-syllable=le]")) == 5
}

test "a pause lasts through a new line, and the singing goes on from the beat that it cut short" {
  set_time_limit(120s)
  tab = start_singing()
  wait(5s)
  tab.click("Pause")
  draw(tab, [(0, 4)])
  wait(20s)
  expect headline(tab) == "Paused" and open_mouths(tab) == 0
  tab.click("Undo")
  tab.click("Sing")
  expect has_style(tab, ".beam", "rotate: 112.5deg") and open_mouths(tab) == 10
}

test "the round goes on while the line is redrawn" {
  set_time_limit(120s)
  tab = start_singing()
  wait(40s)
  draw(tab, [(0, 8), (7, 1)])
  wait(2s)
  expect shows_line(tab, "87654321666666--44445577553333--")
  expect headline(tab) == "40 voices are singing" and has_style(tab, ".beam", "rotate: 225deg")

  // Back at the top, the lead sings the new first note, on the outermost ring.
  wait(6s)
  expect has_style(tab, ".spark.choir-0", "-348px")
}

test "choirs can be sent away, and the round can start again" {
  set_time_limit(120s)
  tab = start_singing()
  wait(14s)
  tab.type("Choirs", "2")
  wait(20s)
  expect headline(tab) == "10 voices are singing"
  expect tab.count(css(".gallery.absent")) == 6
  tab.click("Start again from one choir")
  tab.click("Start again from one choir")
  wait(1250ms)
  expect caption(tab) == ["5 voices are singing", "Choir II enters in 3 beats."]
}

// Choir II joins after four beats, which is 3.2 seconds.
test "with two choirs, the caption says when both have joined, and what to do in a pause" {
  set_time_limit(120s)
  tab = open_tab("/")
  tab.type("Choirs", "2")
  tab.click("Sing")
  wait(3500ms)
  expect caption(tab)
    == ["10 voices are singing", "Redraw any part of the line, and they'll all follow."]
  tab.click("Pause")
  expect caption(tab) == ["Paused", "Press Sing to go on."]
  tab.click("Tallis’s Canon")
  expect tab.texts(css("#total")) == ["1 clash in total"]
}

test "a blank ceiling stops the choir, and the first stroke starts it" {
  set_time_limit(120s)
  tab = start_singing()
  wait(8s)
  tab.click("Erase")
  tab.click("Clear")
  expect headline(tab) == "The ceiling is blank" and tab.is_disabled("Sing")
  draw(tab, [(0, 2), (5, 2)])
  expect headline(tab) == "5 voices are singing" and open_mouths(tab) == 5
}

test "a pause in either half of a beat ends at the start of that beat" {
  set_time_limit(120s)
  tab = start_singing()
  wait(each(1s, 1500ms))
  tab.click("Pause")
  tab.click("Sing")
  expect has_style(tab, ".beam", "rotate: 22.5deg")
}

test "what's changed during a pause holds from the first note after it" {
  set_time_limit(120s)
  tab = start_singing()
  wait(4500ms)
  tab.click("Pause")
  draw(tab, [(8, 8)])
  tab.type("Choirs", "1")
  tab.click("Sing")
  expect has_style(tab, ".spark.choir-0", "-348px") and open_mouths(tab) == 5
}

// The beam turns by 11.25 degrees a tick. At 110 beats a minute, 22 ticks take just six seconds.
test "the ticks are evenly spaced, and follow a change of tempo" {
  set_time_limit(120s)
  tab = start_singing()
  tab.type("Tempo", "110")

  // The first tick waits for the audio thread, so this times the rest from the second.
  for _ in 0..500 {
    if not has_style(tab, ".beam", "rotate: 0deg") { break }
    wait(4ms)
  }

  // It looks 5 ms before each is due, and 5 ms after.
  wait(3ms)
  for tick in 1..=22 {
    wait(Duration.from_ms(6000 * tick / 22 - 6000 * (tick - 1) / 22 - 10))
    expect has_style(tab, ".beam", "rotate: {11.25 * F64(tick)}deg")
    wait(10ms)
    expect has_style(tab, ".beam", "rotate: {11.25 * F64(tick + 1)}deg")
  }
}

test "a pause doesn't lose the note in the second half of its beat" {
  tab = open_tab("/?line=-5------------------------------&tempo=60")
  tab.click("Sing")
  wait(250ms)
  tab.click("Pause")
  tab.click("Sing")
  expect becomes_true(2s, () => tab.count(css(".choir-0 [data-syllable]")) == 5)
}

test "the mouths close and open with the stair's rests" {
  set_time_limit(120s)
  tab = open_tab("/?line=345678----------345678----------&mood=open&tempo=60")
  tab.type("Choirs", "1")
  tab.click("Sing")
  var now = 0s
  for (time, mouths) in [(2850ms, 5), (3150ms, 0), (7850ms, 0), (8150ms, 5)] {
    wait(time - now)
    now = time
    expect open_mouths(tab) == mouths
  }
}

test "a silent round makes up a short delay, and skips nothing after a long one" {
  first = Playhead(Plan { round: Round(tune_of("345678")), choirs: 1, tempo: 60 })
  for (elapsed, left) in [(580ms, 420ms), (3s, 500ms), (24h, 500ms)] {
    guess = guess_after(copy first, elapsed)
    expect guess.performance.now == 1 and guess.time_to_next_tick() == left
  }
}
