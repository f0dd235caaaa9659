// Undo on the page. The first valley's layers are in play.tests.
import test_tabs { css, wait }
import ./play {
  drag_to_year, gap_of, handle, open_game, pair, point_in_lane, progress_of, pull_to_years,
  raft_switch, rafts, selected, with_core_1_at, year_of,
}
import ./pointers { lift, move_to, point_on, press, put_down }

with test_tabs

test "a gap, a key and a drag are taken back in turn, and each selects its core" {
  tab = open_game()
  expect tab.is_disabled("Undo")
  drag_to_year(tab, "Sled core", 2015)
  tab.press("left")
  tab.click("Widen gap 1 of Surface core")
  expect gap_of(tab, "Surface core") == "1"
  tab.click("Undo")
  expect gap_of(tab, "Surface core") == "0" and selected(tab) == "Surface core"
  expect year_of(tab, "Sled core") == 2016
  tab.press("ctrl+z")
  expect year_of(tab, "Sled core") == 2015 and selected(tab) == "Sled core"
  tab.click("Undo")
  expect year_of(tab, "Sled core") == 2005 and tab.is_disabled("Undo") and tab.is_focused("Undo")
}

test "what leaves everything where it was isn't a move" {
  tab = open_game()
  tab.press_in(handle("Sled core"), "right")
  pull_to_years(tab, "Sled core", [2015])
  tab.press("escape")
  tab.pointer_up()
  pull_to_years(tab, "Sled core", [2015, 2005])
  tab.pointer_up()
  tab.press_in("Narrow gap 1 of Surface core", "enter")
  expect tab.is_disabled("Undo")
  tab.press_in(handle("Sled core"), "left")
  expect tab.is_enabled("Undo")
}

test "Undo takes back a + that − wouldn't" {
  tab = with_core_1_at(2008)
  tab.click("Widen gap 1 of Core 1")
  expect pair(tab) == (2009, 2005) and gap_of(tab, "Core 1") == "1"
  tab.click("Undo")
  expect pair(tab) == (2008, 2005) and gap_of(tab, "Core 1") == "0"
  expect play.loose_score_of(tab, "Sled core") == "3 of 8 match Core 1"
}

test "carried cores go back with the switch off, and the switch, the lamp and the aim stay" {
  tab = with_core_1_at(2009)
  tab.press("Home")
  expect pair(tab) == (2027, 2023)
  tab.click(raft_switch)
  tab.click("Hints")
  tab.type("Depth", "120")
  tab.click("Undo")
  expect pair(tab) == (2009, 2005) and rafts(tab) == ["raft of 2", "raft of 2"]
  expect not tab.is_checked(raft_switch) and tab.attribute("Hints", "aria-pressed") == "false"
  expect tab.texts(css(".drill")) == ["Drill West 12–22 m"]
}

test "a drag is one move, however many years it passes" {
  tab = with_core_1_at(2007)
  pull_to_years(tab, "Core 1", [2008, 2009, 2010, 2011, 2012, 2013])
  expect tab.is_disabled("Undo")
  tab.pointer_up()
  tab.click("Undo")
  expect pair(tab) == (2007, 2005)
}

test "Undo mends a broken bridge, and costs no stars" {
  set_time_limit(2m)
  tab = play.with_raft_of_three()
  drag_to_year(tab, "Sled core", 2009)
  tab.press_in(handle("Core 1"), "End")
  expect pair(tab) == (2005, 2009)
  expect progress_of(tab) == "The bridge reaches back to 2010."
  tab.click("Undo")
  expect pair(tab) == (2013, 2009)
  expect progress_of(tab) == "The bridge reaches the sled."
  play.name_year(tab, 1999)
  expect tab.name_of(css(".stars")) == "3 of 3 stars"
}

test "a move from before a core was drilled is taken back, and the core stays spent" {
  tab = open_game()
  drag_to_year(tab, "Sled core", 2015)
  play.drill(tab, "West", 110)
  tab.click("Undo")
  expect pair(tab) == (2022, 2005) and selected(tab) == "Sled core"
  expect tab.is_visible("6 cores left · par 3") and tab.is_disabled("Undo")
}

test "the year's box keeps its Ctrl+Z, and a reload keeps what Undo left but not the moves" {
  tab = open_game()
  drag_to_year(tab, "Sled core", 2015)
  drag_to_year(tab, "Sled core", 2020)
  tab.press_in("The sled's year", "ctrl+z")
  expect year_of(tab, "Sled core") == 2020
  tab.click("Undo")
  expect year_of(tab, "Sled core") == 2015 and tab.is_enabled("Undo")
  tab.reload()
  expect year_of(tab, "Sled core") == 2015 and tab.is_disabled("Undo")
}

test "a new expedition forgets the moves, even in the same valley" {
  tab = open_game()
  drag_to_year(tab, "Sled core", 2015)
  play.set_out(tab, "First season", 1)
  expect tab.is_disabled("Undo")
}

test "a move in another tab makes this one forget, and its Undo shows in both" {
  set_time_limit(2m)
  first = open_game()
  second = open_game()
  drag_to_year(first, "Sled core", 2015)
  wait(1s)
  expect first.is_enabled("Undo") and second.is_disabled("Undo")
  drag_to_year(second, "Sled core", 2020)
  wait(1s)
  expect first.is_disabled("Undo")
  second.click("Undo")
  wait(1s)
  for tab in [first, second] {
    expect year_of(tab, "Sled core") == 2015 and tab.is_disabled("Undo")
  }
}

test "so does a core that's drilled in another tab" {
  set_time_limit(2m)
  first = open_game()
  second = open_game()
  drag_to_year(first, "Sled core", 2010)
  wait(1s)
  expect first.is_enabled("Undo")
  play.drill(second, "West", 110)
  wait(1s)
  expect pair(first) == (2022, 2010) and first.is_disabled("Undo")
}

test "a move that another tab makes during a drag is never taken back here" {
  set_time_limit(2m)
  first = open_game()
  second = open_game()
  pull_to_years(first, "Sled core", [2015])
  wait(1s)
  second.press_in("Widen gap 1 of Surface core", "enter")
  wait(1s)
  first.pointer_up()
  expect first.is_disabled("Undo")
  first.press_in(handle("Sled core"), "left")
  first.click("Undo")
  expect year_of(first, "Sled core") == 2015 and gap_of(first, "Surface core") == "1"
}

test "two fingers that drag at once make one move" {
  tab = with_core_1_at(2020)
  put_down(tab, :finger, point_in_lane(tab, "Sled core", 25.5))
  put_down(tab, :second_finger, point_in_lane(tab, "Core 1", 9.5))
  move_to(tab, :finger, point_in_lane(tab, "Sled core", 23.5))
  move_to(tab, :second_finger, point_in_lane(tab, "Core 1", 6.5))
  lift(tab, :finger)
  expect pair(tab) == (2023, 2007) and tab.is_disabled("Undo")
  lift(tab, :second_finger)
  tab.click("Undo")
  expect pair(tab) == (2020, 2005) and selected(tab) == "Sled core"
}

test "a second finger's tap on + during a drag is part of that move" {
  tab = play.open_touch_screen(820, 1180)
  plus = point_on(tab, "Widen gap 1 of Surface core")
  pull_to_years(tab, "Sled core", [2010], pointer: :finger)
  press(tab, :second_finger, plus)
  expect year_of(tab, "Sled core") == 2010 and gap_of(tab, "Surface core") == "1"
  expect tab.is_disabled("Undo")
  lift(tab, :finger)
  tab.click("Undo")
  expect year_of(tab, "Sled core") == 2005 and gap_of(tab, "Surface core") == "0"
  expect selected(tab) == "Sled core" and tab.is_disabled("Undo")
}

test "Ctrl+Z and Cmd+Z work on the switch, the slider or nothing, and no other Z does" {
  tab = open_game()
  for _ in 0..3 { tab.press_in(handle("Sled core"), "left") }
  for key in ["z", "ctrl+shift+z", "ctrl+alt+z"] { tab.press(key) }
  expect year_of(tab, "Sled core") == 2008
  tab.press_in(raft_switch, "meta+z")
  expect year_of(tab, "Sled core") == 2007
  tab.press_in("Depth", "ctrl+z")
  expect year_of(tab, "Sled core") == 2006
  tab.click(css("h1"))
  tab.press("ctrl+z")
  expect year_of(tab, "Sled core") == 2005
}

test "Ctrl+Z does nothing under a dialog" {
  set_time_limit(2m)
  tab = open_game()
  tab.press_in(handle("Sled core"), "left")
  tab.type("The sled's year", "2000")
  for opener in ["How to play", "New expedition", "Date the sled"] {
    tab.click(opener)
    tab.press("ctrl+z")
    tab.click(css("dialog h2"))
    tab.press("ctrl+z")
    tab.press("escape")
    expect year_of(tab, "Sled core") == 2006
  }

  tab.press("ctrl+z")
  expect year_of(tab, "Sled core") == 2005
}

test "nor does it after a press outside a question, which stays open" {
  tab = open_game()
  tab.press_in(handle("Sled core"), "left")
  play.name_year(tab, 2000)
  tab.point_at(css("dialog"), -50.0, -50.0)
  tab.pointer_down()
  tab.pointer_up()
  tab.press("ctrl+z")
  tab.click("Keep working")
  expect year_of(tab, "Sled core") == 2006
}

test "Ctrl+Z does nothing during a drag, and an arrow key is part of it" {
  tab = open_game()
  drag_to_year(tab, "Sled core", 2010)
  pull_to_years(tab, "Sled core", [2015])
  tab.press("ctrl+z")
  tab.press("left")
  tab.pointer_up()
  expect year_of(tab, "Sled core") == 2016
  tab.press("ctrl+z")
  expect year_of(tab, "Sled core") == 2010
}

test "Undo is gone once the year is named" {
  tab = open_game()
  tab.press_in(handle("Sled core"), "left")
  play.name_year(tab, 2000)
  tab.click("Name 2000")
  saved = play.save_in(tab)
  tab.press_in(handle("Surface core"), "ctrl+z")
  expect not tab.is_visible("Undo") and selected(tab) == "Surface core"
  expect play.save_in(tab) == saved
}

test "after Ctrl+Z on another core, the arrow keys slide the selected one" {
  tab = with_core_1_at(2020)
  tab.press_in(handle("Sled core"), "ctrl+z")
  tab.press("left")
  expect pair(tab) == (2023, 2005)
}
