import test_tabs { css, role }
import ./play { open_game }

with test_tabs

test "the page fits a phone" {
  tab = open_game()
  tab.resize(390, 800)
  expect not tab.overflows_horizontally(css("html"))
}

test "the deepest bench fits a laptop without scrolling sideways" {
  tab = open_game()
  tab.resize(1280, 800)
  play.set_out(tab, "Deep ice", 77)
  expect not tab.overflows_horizontally(css(".bench-scroller"))
}

test "a welcome fills the empty bench until the first core arrives" {
  tab = open_game()
  expect tab.is_visible(css(".welcome"))
  play.drill(tab, "East", 0)
  expect not tab.is_visible(css(".welcome"))
}

test "the instructions open and close" {
  tab = open_game()
  tab.click("How to play")
  expect tab.has_text(role(:dialog), "Mind the crusts.")
  tab.click("Got it")
  expect tab.count(role(:dialog)) == 0
}

test "pressing things at random breaks nothing" {
  set_time_limit(3m)
  open_game().run_random_steps(120)
}
