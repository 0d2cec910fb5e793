import test_tabs { css, open_tab }

test "the first party shows each guest's gift and wish" with test_tabs {
  tab = open_tab("/")
  expect tab.attribute(css("#seat-0"), "aria-label")
    == "Ada has the kitten, which runs 3, and wants the tortoise"
  expect tab.attribute(css("#seat-0 .wish"), "data-gift") == "tortoise"
  expect tab.attribute(css(".present[data-gift=kitten]"), "transform") == "translate(0 -194)"
  expect tab.texts(css(".number-tag")) == ["3", "1", "4", "1", "2"]
}
