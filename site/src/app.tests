import test_tabs { css, open_tab }

test "each gift is drawn with its number" with test_tabs {
  tab = open_tab("/")
  expect tab.texts(css(".number-tag")) == ["1", "1", "2", "2", "3", "3", "4", "4", "5", "5"]
}
