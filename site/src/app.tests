import test_tabs { css }
import ./play { open_game }

with test_tabs

test "the page fits a phone" {
  tab = open_game()
  tab.resize(390, 800)
  expect not tab.overflows_horizontally(css("html"))
}
