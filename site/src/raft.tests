// Links and rafts on the page. The first valley's layers are in play.tests.
import test_tabs { BrowserTab, TestColor, css }
import ./play {
  bench_color, drag_to_year, drill, handle, lane_y, loose_score_of, open_game, pair, progress_of,
  pull_to_years, raft_switch, rafts, score_of, with_core_1_at, with_raft_of_three, year_of,
}

with test_tabs

// Whether a link's dashes run along the bottom of a core, from this column.
fn is_outlined(tab: BrowserTab, core: Str, column: F64) -> Bool {
  y = lane_y(tab, core) + 15.0
  [0.2, 0.35, 0.5].any(part => bench_color(tab, column + part, y) == link_blue)
}

const link_blue = TestColor { r: 77, g: 166, b: 255, a: 255 }

test "linked pieces have their own outline, which the legend names" {
  tab = with_core_1_at(2010)
  expect not is_outlined(tab, "Core 1", 19.0) and not is_outlined(tab, "Sled core", 31.0)
  drag_to_year(tab, "Core 1", 2009)
  expect is_outlined(tab, "Core 1", 19.0) and is_outlined(tab, "Sled core", 31.0)

  // Neither Core 1's lower piece nor the green one is linked.
  expect not is_outlined(tab, "Core 1", 27.0) and not is_outlined(tab, "Surface core", 2.0)
  expect tab.texts(css(".legend li:has(.linked)")) == ["Linked to another loose piece"]
}

test "each core that's loose beside the selected one is scored against it" {
  tab = open_game()
  drill(tab, "West", 110)
  expect year_of(tab, "Core 1") == 2022
  expect tab.texts(css(".loose-score")) == ["0 of 5 match Core 1"]
  expect loose_score_of(tab, "Surface core") == "0 of 5 match Core 1"
  drag_to_year(tab, "Core 1", 2010)
  expect loose_score_of(tab, "Sled core") == "0 of 6 match Core 1"
  drag_to_year(tab, "Core 1", 2009)
  expect tab.texts(css(".loose-score")) == ["4 of 7 match Core 1"]
  expect score_of(tab, "Core 1") == "off the bridge"
  expect score_of(tab, "Sled core") == "off the bridge"
  tab.focus(handle("Sled core"))
  expect loose_score_of(tab, "Core 1") == "4 of 7 match Sled core"
  expect loose_score_of(tab, "Sled core") == ""
}

test "the stripes in that score get ticks and crosses, and their snowfall is charted" {
  tab = with_core_1_at(2009)

  // The sled core's first four stripes match, and the next three clash.
  marks = lane_y(tab, "Sled core") - 11.0
  tick = bench_color(tab, 23.54, marks)
  cross = bench_color(tab, 26.5, marks)
  expect play.is_snow(tick) and not play.is_snow(bench_color(tab, 23.5, marks - 4.0))
  expect cross.r > cross.b + 80
  expect play.is_snow(bench_color(tab, 30.5, marks))

  // Its fifth stripe is 8 thick, which is 34 high, and its ninth isn't beside Core 1.
  is_charted =
    [(26.3, 79.0), (26.3, 72.0), (30.3, 105.0)].map(((x, y)) => bench_color(tab, x, y).a > 60)
  expect is_charted == [true, false, false]
}

test "two linked cores are a raft, which dates nothing and outlasts a reload" {
  tab = with_core_1_at(2010)
  expect rafts(tab).is_empty()
  drag_to_year(tab, "Core 1", 2009)
  expect rafts(tab) == ["raft of 2", "raft of 2"] and play.bridge_of(tab) == "5 years"
  tab.reload()
  expect rafts(tab) == ["raft of 2", "raft of 2"] and pair(tab) == (2009, 2005)
}

test "a raft slides as one, until the switch is turned off" {
  set_time_limit(2m)
  tab = with_core_1_at(2009)
  tab.press("right")
  expect pair(tab) == (2009, 2005)
  tab.press("left")
  expect pair(tab) == (2010, 2006)
  tab.press("Home")
  expect pair(tab) == (2027, 2023)

  pull_to_years(tab, "Sled core", [2016])
  expect pair(tab) == (2020, 2016)
  tab.press("escape")
  tab.pointer_up()
  expect pair(tab) == (2027, 2023)

  tab.click(raft_switch)
  tab.press_in(handle("Sled core"), "right")
  expect pair(tab) == (2027, 2022) and rafts(tab).is_empty()
}

test "a drag doesn't pick up a core that it passes, even with the keys" {
  tab = with_core_1_at(2012)
  pull_to_years(tab, "Core 1", [2009, 2011, 2009])
  expect pair(tab) == (2009, 2005) and rafts(tab).size == 2
  tab.press("left")
  expect pair(tab) == (2010, 2005)
  tab.press("escape")
  expect pair(tab) == (2012, 2005)
}

// The sled core has room to go this way, so it would if it were picked up.
test "a drag that passes its links a year at a time leaves the other core where it lies" {
  tab = with_core_1_at(2007)
  always(
    () => year_of(tab, "Sled core") == 2005,
    () => pull_to_years(tab, "Core 1", [2008, 2009, 2010, 2011, 2012, 2013]),
  )

  tab.pointer_up()
  expect pair(tab) == (2013, 2005)
}

test "a raft that's brought to the bridge turns green together, and earns three stars" {
  set_time_limit(2m)
  tab = with_raft_of_three()
  drag_to_year(tab, "Sled core", 2009)
  expect pair(tab) == (2013, 2009) and year_of(tab, "Core 3") == 2020 and rafts(tab).is_empty()
  expect progress_of(tab) == "The bridge reaches the sled."
  play.name_year(tab, 1999)
  expect tab.name_of(css(".stars")) == "3 of 3 stars"
}

test "a drag keeps its raft past the place where it turns green, but a green core slides alone" {
  set_time_limit(2m)
  tab = with_raft_of_three()
  pull_to_years(tab, "Sled core", [2009, 2010, 2009])
  expect pair(tab) == (2013, 2009)
  tab.press("escape")
  tab.pointer_up()
  expect pair(tab) == (2009, 2005) and year_of(tab, "Core 3") == 2016
  drag_to_year(tab, "Sled core", 2009)
  drag_to_year(tab, "Core 1", 2014)
  expect pair(tab) == (2014, 2009) and year_of(tab, "Core 3") == 2020
}

test "a green core's loose piece links and carries, but makes no raft" {
  tab = open_game()
  drill(tab, "West", 55)
  expect year_of(tab, "Core 1") == 2022 and rafts(tab).is_empty()
  expect loose_score_of(tab, "Surface core") == "5 of 5 match Core 1"
    and is_outlined(tab, "Surface core", 8.0)
  for _ in 0..2 { tab.click("Widen gap 1 of Surface core") }
  expect year_of(tab, "Core 1") == 2020
  tab.press_in(handle("Core 1"), "right")
  expect year_of(tab, "Core 1") == 2019 and play.years_of(tab, "Surface core") == "2027 to 2016"
}
