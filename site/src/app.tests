import test_tabs { css, role }
import ./play {
  drag_to_year, drill, handle, name_year, open_game, progress_of, raft_switch, rafts, year_of,
}

with test_tabs

test "the first game in README.md goes as it says" {
  set_time_limit(2m)
  tab = open_game()
  expect year_of(tab, "Surface core") == 2027 and year_of(tab, "Sled core") == 2005
  expect progress_of(tab) == "The bridge reaches back to 2023." and tab.is_checked(raft_switch)
  drill(tab, "East", 0)
  expect progress_of(tab) == "The bridge reaches back to 2017."
  for _ in 0..2 { tab.click("Widen gap 1 of Surface core") }
  expect progress_of(tab) == "The bridge reaches back to 2016."
  drill(tab, "West", 65)
  drag_to_year(tab, "Core 2", 2019)
  expect progress_of(tab) == "The bridge reaches back to 2008."
  drill(tab, "West", 120)
  expect rafts(tab) == ["raft of 2", "raft of 2"]
  drag_to_year(tab, "Core 3", 2011)
  expect progress_of(tab) == "The bridge reaches the sled."
  expect tab.attribute(handle("Sled core"), "aria-valuetext")
    == "2009 to 1998, with the sled at 1999"
  name_year(tab, 1999)
  expect tab.texts(css(".reason")) == ["You bridged it with 3 cores, where par is 3."]
  expect tab.name_of(css(".stars")) == "3 of 3 stars"
}

test "the instructions open and close" {
  tab = open_game()
  tab.click("How to play")
  expect tab.has_text(role(:dialog), "Mind the crusts.")
  expect tab.has_text(role(:dialog), "Make rafts.")
  expect tab.has_text(role(:dialog), "Undo, or Ctrl+Z")
  tab.click("Got it")
  expect tab.count(role(:dialog)) == 0
}

test "pressing things at random breaks nothing" {
  set_time_limit(3m)
  open_game().run_random_steps(120)
}
