import test_tabs { css, open_tab }

with test_tabs

test "the first screen shows Doris at home, with every radio playing" {
  tab = open_tab("/")
  expect tab.count(css(".radio.playing")) == 3 and tab.count(css(".door")) == 3
}
