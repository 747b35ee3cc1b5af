import test_tabs { BrowserTab, css, open_tab }

with test_tabs

fn shown_total(tab: BrowserTab) -> Int? { tab.texts(css("#total strong"))[0].to_int() }

test "the total counts as many choirs as the slider asks for" {
  tab = open_tab("/")
  expect tab.texts(css("#total")) == ["30 clashes in total"]
  for (choirs, clashes) in [(7, 19), (5, 5), (3, 0), (1, 0)] {
    tab.type("Choirs", "{choirs}")
    expect shown_total(tab) == clashes
  }
}
