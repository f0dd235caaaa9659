import test_tabs { BrowserTab, css }
import ./play { drill, open_game, progress_of, slide_to_column }

with test_tabs

fn says(tab: BrowserTab, progress: Str, hint: Str) -> Bool {
  progress_of(tab) == progress and tab.texts(css(".hint"))[0].starts_with(hint)
}

test "doing what the hints say builds the bridge" {
  set_time_limit(2m)
  tab = open_game()
  expect says(tab, "The bridge reaches back to 2023.", "It stops at a melt crust in West Glacier")
  expect tab.has_text(css(".hint"), "Drill East from the surface")
  drill(tab, "East", 0)
  expect says(tab, "The bridge reaches back to 2017.", "Surface core may be missing years")
  tab.click("Widen gap 1 of Surface core")
  tab.click("Widen gap 1 of Surface core")
  expect says(tab, "The bridge reaches back to 2016.", "Drill West from about 6.5 m")
  drill(tab, "West", 65)
  expect says(tab, "The bridge reaches back to 2016.", "Core 2 fits somewhere.")
  slide_to_column(tab, "Core 2", 8)
  expect says(tab, "The bridge reaches back to 2008.", "Drill West from about 12 m")
  drill(tab, "West", 120)

  // Core 3 happens to land in a raft with the sled core, which is left for a hint of its own.
  tab.click(play.raft_switch)
  slide_to_column(tab, "Core 3", 16)
  expect says(tab, "The bridge reaches back to 2006.", "Sled core fits somewhere.")
  slide_to_column(tab, "Sled core", 18)
  expect says(tab, "The bridge reaches the sled.", "Read its year")
}

// The sled core belongs at column 21, but with a gap of two it meets the bench's end at 20.
fn with_wide_sled_core_at(column: Int) -> BrowserTab {
  tab = open_game()
  saved = `{"level":"novice","number":440,"this_year":2027,"drilled":[{"side":"east","top":0},`
    + `{"side":"west","top":65},{"side":"west","top":115},{"side":"east","top":100},`
    + `{"side":"east","top":145}],"starts":`
    + "[0,6,{column},{column + 8},0,9,15,19,15,19,27]\}"
  play.load_save(tab, saved)
  tab
}

test "a hint doesn't ask for a drag that a wide gap makes impossible" {
  set_time_limit(2m)
  tab = with_wide_sled_core_at(18)
  progress = "The bridge reaches back to 2001."
  expect says(tab, progress, "Sled core fits somewhere, but its gaps are too wide")
  tab.click("Narrow gap 1 of Sled core")
  expect says(tab, progress, "Sled core fits somewhere. Drag it")
  slide_to_column(tab, "Sled core", 21)

  // Its upper piece is tied now, and the sled is below the crust.
  expect says(tab, progress, "It stops at a melt crust in East Glacier")
}

test "at the bench's end, closing that gap brings the core's top into place" {
  tab = with_wide_sled_core_at(20)
  progress = "The bridge reaches back to 2001."
  expect says(tab, progress, "Sled core fits somewhere, but its gaps are too wide")
  tab.click("Narrow gap 1 of Sled core")
  expect says(tab, progress, "It stops at a melt crust in East Glacier")
}

test "hints can be turned off" {
  tab = open_game()
  tab.click("Hints")
  expect says(tab, "The bridge reaches back to 2023.", "Stuck?")
}

test "a hint doesn't ask for a core when there are none left" {
  tab = open_game()
  for n in 1..=7 { drill(tab, "West", 100 + n * 5) }
  progress = "The bridge reaches back to 2023."
  expect says(tab, progress, "Core 7 and Sled core share some years.")

  // Once they're all in one raft, there's nothing left to try.
  lay_out(tab, [0, 5, 18, 14, 23, 14, 23, 16, 23, 16, 23, 17, 23, 17, 23, 17, 23])
  expect says(tab, progress, "The cores have run out")
}

// Moves the pieces to these columns, by way of the save.
fn lay_out(tab: BrowserTab, starts: [Int]) {
  saved = play.save_in(tab) else panic("nothing has been saved")
  columns = starts.map(start => "{start}").join(",")
  moved = saved.cut_text(`"starts"`).0 + `"starts":[` + columns + "]\}"
  play.load_save(tab, moved, is_from_another_tab: true)
}

test "the lamp names two cores that would make a raft, and then suggests drilling" {
  tab = open_game()
  drill(tab, "West", 110)
  expect tab.texts(css(".hint")) == [
    "Core 1 and Sled core share some years. Drag Core 1 until their stripes match, to make a raft.",
  ]
  play.drag_to_year(tab, "Core 1", 2009)
  expect tab.has_text(css(".hint"), "Drill East from the surface")
}

test "the lamp asks for the switch to be on to join two rafts, and off when a raft can't fit" {
  set_time_limit(2m)
  tab = open_game()
  for (side, top) in [("West", 55), ("West", 110), ("East", 170)] { drill(tab, side, top) }
  tab.click(play.raft_switch)
  lay_out(tab, [0, 5, 19, 6, 13, 21, 23])
  expect tab.texts(css(".hint")) == [
    "Core 3 and Core 2 share some years. Turn on “Move linked cores together” to join their rafts.",
  ]
  tab.click(play.raft_switch)
  expect says(tab, "The bridge reaches back to 2023.", "Core 3 and Core 2 share some years. Drag")

  // Core 2's gap is two years too wide, so the raft would hang off the bench.
  drill(tab, "East", 0)
  lay_out(tab, [0, 7, 17, 4, 11, 22, 21, 0])
  expect tab.texts(css(".hint")) == [
    "Core 1 could fit, but the cores that it carries leave it no room. Turn off “Move linked cores together”.",
  ]
  tab.click(play.raft_switch)
  expect says(tab, "The bridge reaches back to 2016.", "Core 1 fits somewhere. Drag it")
}
