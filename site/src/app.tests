import test_tabs { css, open_tab }

with test_tabs

test "the page opens on a line, its seven copies and forty singers" {
  tab = open_tab("/")
  expect tab.count(css(".line")) == 8
  expect tab.count(css(".singer")) == 40
}
