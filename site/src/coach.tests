import test_tabs { BrowserTab, css }
import ./play { drill, open_game, slide_to }

with test_tabs

fn says(tab: BrowserTab, progress: Str, hint: Str) -> Bool {
  tab.texts(css(".coach h2")) == [progress] and tab.texts(css(".hint"))[0].starts_with(hint)
}

test "doing what the hints say builds the bridge" {
  set_time_limit(2m)
  tab = open_game()
  expect says(tab, "The bridge reaches back to 2023.", "It stops at a melt crust in West Glacier")
  expect tab.has_text(css(".hint"), "Drill East from the surface")
  drill(tab, "East", 0)
  expect says(tab, "The bridge reaches back to 2017.", "Surface core may be missing years")
  tab.click("Widen gap 1 of Surface core")
  tab.click("Widen gap 1 of Surface core")
  expect says(tab, "The bridge reaches back to 2016.", "Drill West from about 6.5 m")
  drill(tab, "West", 65)
  expect says(tab, "The bridge reaches back to 2016.", "Core 2 fits somewhere.")
  slide_to(tab, "Core 2", 8)
  expect says(tab, "The bridge reaches back to 2008.", "Drill West from about 12 m")
  drill(tab, "West", 120)

  // Core 3 happens to land in a raft with the sled core, which is left for a hint of its own.
  tab.click(play.raft_switch)
  slide_to(tab, "Core 3", 16)
  expect says(tab, "The bridge reaches back to 2006.", "Sled core fits somewhere.")
  slide_to(tab, "Sled core", 18)
  expect says(tab, "The bridge reaches the sled.", "Read its year")
}

// The sled core belongs at column 21, but with a gap of two it meets the bench's end at 20.
fn with_wide_sled_core_at(column: Int) -> BrowserTab {
  tab = open_game()
  saved = `{"level":"novice","number":440,"this_year":2027,"drilled":[{"side":"east","top":0},`
    + `{"side":"west","top":65},{"side":"west","top":115},{"side":"east","top":100},`
    + `{"side":"east","top":145}],"starts":`
    + "[0,6,{column},{column + 8},0,9,15,19,15,19,27]\}"
  tab.store(:local, "expedition", saved, is_heard: false)
  tab.reload()
  tab
}

test "a hint doesn't ask for a drag that a wide gap makes impossible" {
  set_time_limit(2m)
  tab = with_wide_sled_core_at(18)
  progress = "The bridge reaches back to 2001."
  expect says(tab, progress, "Sled core fits somewhere, but its gaps are too wide")
  tab.click("Narrow gap 1 of Sled core")
  expect says(tab, progress, "Sled core fits somewhere. Drag it")
  slide_to(tab, "Sled core", 21)

  // Its upper piece is tied now, and the sled is below the crust.
  expect says(tab, progress, "It stops at a melt crust in East Glacier")
}

test "at the bench's end, closing that gap brings the core's top into place" {
  tab = with_wide_sled_core_at(20)
  progress = "The bridge reaches back to 2001."
  expect says(tab, progress, "Sled core fits somewhere, but its gaps are too wide")
  tab.click("Narrow gap 1 of Sled core")
  expect says(tab, progress, "It stops at a melt crust in East Glacier")
}

test "hints can be turned off" {
  tab = open_game()
  tab.click("Hints")
  expect says(tab, "The bridge reaches back to 2023.", "Stuck?")
}

test "a hint doesn't ask for a core when there are none left" {
  tab = open_game()
  for n in 1..=7 { drill(tab, "West", 100 + n * 5) }
  expect says(tab, "The bridge reaches back to 2023.", "The cores have run out")
}
