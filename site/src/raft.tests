// Links and rafts on the page. The first valley's layers are in play.tests.
import test_tabs { BrowserTab, TestColor, css }
import ./play {
  bench_color, drag_to, drill, handle, open_game, pull, raft_switch, score_of, year_of,
}

with test_tabs

// Core 1 has West's ages 14 to 21, a crust, and then 23 to 25. Its lane is above the sled core's.
fn with_core_1_at(year: Int) -> BrowserTab {
  tab = open_game()
  drill(tab, "West", 110)
  drag_to(tab, "Core 1", year)
  tab
}

// The years of Core 1 and the sled core.
fn pair(tab: BrowserTab) -> (Int, Int) { (year_of(tab, "Core 1"), year_of(tab, "Sled core")) }

fn rafts(tab: BrowserTab) -> List<Text> { tab.texts(css(".raft")) }

// A core's score against the selected one.
fn loose_score_of(tab: BrowserTab, core: Str) -> Text {
  tab.texts(css(".lane[aria-label^='{core},'] .loose-score")).join("")
}

// Whether a link's dashes run along the bottom of a lane, from this column.
fn is_outlined(tab: BrowserTab, lane: Int, column: F64) -> Bool {
  y = 159.0 + 50.0 * F64(lane)
  [0.2, 0.35, 0.5].any(part => bench_color(tab, column + part, y) == link_blue)
}

const link_blue = TestColor { r: 77, g: 166, b: 255, a: 255 }

test "linked pieces have their own outline, which the legend names" {
  tab = with_core_1_at(2010)
  expect not is_outlined(tab, 1, 19.0) and not is_outlined(tab, 2, 31.0)
  drag_to(tab, "Core 1", 2009)
  expect is_outlined(tab, 1, 19.0) and is_outlined(tab, 2, 31.0)

  // Neither Core 1's lower piece nor the green one is linked.
  expect not is_outlined(tab, 1, 27.0) and not is_outlined(tab, 0, 2.0)
  expect tab.texts(css(".legend li:has(.linked)")) == ["Linked to another loose piece"]
}

test "each core that's loose beside the selected one is scored against it" {
  tab = open_game()
  drill(tab, "West", 110)
  expect year_of(tab, "Core 1") == 2022
  expect tab.texts(css(".loose-score")) == ["0 of 5 match Core 1"]
  expect loose_score_of(tab, "Surface core") == "0 of 5 match Core 1"
  drag_to(tab, "Core 1", 2010)
  expect loose_score_of(tab, "Sled core") == "0 of 6 match Core 1"
  drag_to(tab, "Core 1", 2009)
  expect tab.texts(css(".loose-score")) == ["4 of 7 match Core 1"]
  expect score_of(tab, "Core 1") == "off the bridge"
  expect score_of(tab, "Sled core") == "off the bridge"
  tab.focus(handle("Sled core"))
  expect loose_score_of(tab, "Core 1") == "4 of 7 match Sled core"
  expect loose_score_of(tab, "Sled core") == ""
}

test "the stripes in that score get ticks and crosses, and their snowfall is charted" {
  tab = with_core_1_at(2009)

  // The sled core's first four stripes match, and the next three clash. Its lane's top is at 230.
  tick = bench_color(tab, 23.54, 233.0)
  cross = bench_color(tab, 26.5, 233.0)
  expect play.is_snow(tick) and not play.is_snow(bench_color(tab, 23.5, 229.0))
  expect cross.r > cross.b + 80
  expect play.is_snow(bench_color(tab, 30.5, 233.0))

  // Its fifth stripe is 8 thick, which is 34 high, and its ninth isn't beside Core 1.
  is_charted =
    [(26.3, 79.0), (26.3, 72.0), (30.3, 105.0)].map(((x, y)) => bench_color(tab, x, y).a > 60)
  expect is_charted == [true, false, false]
}

test "two linked cores are a raft, which dates nothing and outlasts a reload" {
  tab = with_core_1_at(2010)
  expect rafts(tab).is_empty()
  drag_to(tab, "Core 1", 2009)
  expect rafts(tab) == ["raft of 2", "raft of 2"] and play.bridge_of(tab) == "5 years"
  tab.reload()
  expect rafts(tab) == ["raft of 2", "raft of 2"] and pair(tab) == (2009, 2005)
}

test "a raft slides as one, until the switch is turned off" {
  set_time_limit(2m)
  tab = with_core_1_at(2009)
  tab.press("right")
  expect pair(tab) == (2009, 2005)
  tab.press("left")
  expect pair(tab) == (2010, 2006)
  tab.press("Home")
  expect pair(tab) == (2027, 2023)

  pull(tab, "Sled core", [2016])
  expect pair(tab) == (2020, 2016)
  tab.press("escape")
  tab.pointer_up()
  expect pair(tab) == (2027, 2023)

  tab.click(raft_switch)
  tab.press_in(handle("Sled core"), "right")
  expect pair(tab) == (2027, 2022) and rafts(tab).is_empty()
}

test "a drag doesn't pick up a core that it passes, even with the keys" {
  tab = with_core_1_at(2012)
  pull(tab, "Core 1", [2009, 2011, 2009])
  expect pair(tab) == (2009, 2005) and rafts(tab).size == 2
  tab.press("left")
  expect pair(tab) == (2010, 2005)
  tab.press("escape")
  expect pair(tab) == (2012, 2005)
}

// Core 1, Core 3 and the sled core are a raft, four years from where they belong.
fn with_raft_of_three() -> BrowserTab {
  tab = with_core_1_at(2009)
  tab.click("Widen gap 1 of Core 1")
  drill(tab, "East", 0)
  expect tab.texts(css(".coach h2")) == ["The bridge reaches back to 2017."]
  drill(tab, "West", 55)
  expect year_of(tab, "Core 3") == 2016 and rafts(tab) == List.filled(3, "raft of 3")
  tab
}

test "a raft that's brought to the bridge turns green together, and earns three stars" {
  set_time_limit(2m)
  tab = with_raft_of_three()
  drag_to(tab, "Sled core", 2009)
  expect pair(tab) == (2013, 2009) and year_of(tab, "Core 3") == 2020 and rafts(tab).is_empty()
  expect tab.texts(css(".coach h2")) == ["The bridge reaches the sled."]
  play.name_year(tab, 1999)
  expect tab.name_of(css(".stars")) == "3 of 3 stars"
}

test "a drag keeps its raft past the place where it turns green, but a green core slides alone" {
  set_time_limit(2m)
  tab = with_raft_of_three()
  pull(tab, "Sled core", [2009, 2010, 2009])
  expect pair(tab) == (2013, 2009)
  tab.press("escape")
  tab.pointer_up()
  expect pair(tab) == (2009, 2005) and year_of(tab, "Core 3") == 2016
  drag_to(tab, "Sled core", 2009)
  drag_to(tab, "Core 1", 2014)
  expect pair(tab) == (2014, 2009) and year_of(tab, "Core 3") == 2020
}
