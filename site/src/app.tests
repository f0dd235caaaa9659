import test_tabs { css, role }
import ./play { open_game }

with test_tabs

test "the page fits a phone" {
  tab = open_game()
  tab.resize(390, 800)
  expect not tab.overflows_horizontally(css("html"))
}

test "the instructions open and close" {
  tab = open_game()
  tab.click("How to play")
  expect tab.has_text(role(:dialog), "Mind the crusts.")
  tab.click("Got it")
  expect tab.count(role(:dialog)) == 0
}

test "pressing things at random breaks nothing" {
  set_time_limit(3m)
  open_game().run_random_steps(120)
}
