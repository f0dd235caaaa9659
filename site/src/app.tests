import test_tabs { role }
import ./play { open_game }

with test_tabs

test "the instructions open and close" {
  tab = open_game()
  tab.click("How to play")
  expect tab.has_text(role(:dialog), "Mind the crusts.")
  expect tab.has_text(role(:dialog), "Make rafts.")
  expect tab.has_text(role(:dialog), "Undo, or Ctrl+Z")
  tab.click("Got it")
  expect tab.count(role(:dialog)) == 0
}

test "pressing things at random breaks nothing" {
  set_time_limit(3m)
  open_game().run_random_steps(120)
}
