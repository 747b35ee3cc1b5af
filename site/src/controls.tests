import test_tabs { css, open_tab }
import ./page_helpers { shows_line }

with test_tabs

test "a borrowed song brings its mood, and is sung at once" {
  tab = open_tab("/")
  tab.click("Lament")
  expect shows_line(tab, Song.lament.spelling) and tab.is_visible("5 voices are singing")
  expect tab.texts(css(".controls [aria-pressed=true]")) == ["Draw", "Lament", "Solemn"]
}

test "each surprise is a new line" {
  tab = open_tab("/")
  tab.click("Surprise me")
  first = tab.attribute(css(".line.choir-0 .notes"), "d")
  tab.click("Surprise me")
  expect tab.attribute(css(".line.choir-0 .notes"), "d") != first
}
