import test_tabs { css, open_tab }

with test_tabs

test "the bench opens with the surface core's first five years as its bridge" {
  tab = open_tab("/")
  expect tab.name_of(css("#bench")) == "The bench, with a bridge of 5 years"
}
