import test_tabs { BrowserTab, css, open_blank_tab, wait }
import ./play { bridge_of, open_game, set_out, slide_to_column, years_of }

with test_tabs

test "a reload keeps the cores, their places and their gaps" {
  tab = open_game()
  play.drill(tab, "East", 10)
  slide_to_column(tab, "Core 1", 1)
  tab.click("Widen gap 1 of Surface core")
  tab.reload()
  expect bridge_of(tab) == "12 years" and years_of(tab, "Core 1") == "2026 to 2016"
  expect tab.texts(css("output")) == ["1"] and tab.is_visible("6 cores left · par 3")
}

test "a reload gives back neither a core nor the one try" {
  tab = open_game()
  set_out(tab, "Old hand", 5)
  tab.reload()
  expect tab.is_visible("Old hand · Valley 5")
  play.drill(tab, "East", 10)
  tab.reload()
  expect tab.count(css(".lane")) == 3
  play.name_year(tab, 2020)
  tab.click("Name 2020")
  tab.reload()
  expect tab.has_text(css(".outcome h2"), "not 2020.")
}

test "two tabs share one expedition" {
  set_time_limit(2m)
  first = open_game()
  second = open_game()
  play.drill(first, "East", 10)
  wait(1s)
  slide_to_column(second, "Core 1", 1)
  wait(1s)
  expect bridge_of(first) == "12 years"
  set_out(second, "Deep ice", 9)
  wait(1s)
  expect first.is_visible("Deep ice · Valley 9") and first.count(css(".lane")) == 2
}

test "a guess that's being confirmed isn't spent on another tab's new expedition" {
  set_time_limit(2m)
  first = open_game()
  second = open_game()
  play.name_year(first, 2000)
  set_out(second, "Deep ice", 9)
  wait(1s)
  first.click("Name 2000")
  wait(1s)
  expect first.count(css(".outcome")) == 0 and second.count(css(".outcome")) == 0
}

test "a guess that's being confirmed is still taken after a slide in another tab" {
  set_time_limit(2m)
  first = open_game()
  second = open_game()
  play.name_year(first, 2000)
  second.press_in(play.handle("Sled core"), "left")
  wait(1s)
  first.click("Name 2000")
  wait(1s)
  expect first.texts(css(".outcome h2")) == ["The sled was lost in 1999, not 2000."]
  expect second.texts(css(".outcome h2")) == ["The sled was lost in 1999, not 2000."]
}

// Changes all that a tab has of its own, which is never saved.
fn settle_in(tab: BrowserTab) {
  tab.click("Hints")
  tab.click(play.raft_switch)
  tab.click("West")
  tab.type("Depth", "120")
  tab.focus(play.handle("Surface core"))
  tab.type("The sled's year", "2001")
}

fn own_state(tab: BrowserTab) -> List<Text> {
  [tab.attribute("Hints", "aria-pressed") else "", tab.value("The sled's year")]
    + tab.texts(css(".drill, .selected .caption b"))
    + [if tab.is_checked(play.raft_switch) { "on" } else { "off" }]
}

type Move = slide | widen | drill

test "no move in another tab disturbs this one's lamp, switch, year, aim or chosen core" {
  set_time_limit(2m)
  first = open_game()
  second = open_game()
  settle_in(first)
  for move in Move.all {
    match move {
      :slide => second.press_in(play.handle("Sled core"), "left")
      :widen => second.click("Widen gap 1 of Surface core")
      :drill => play.drill(second, "East", 10)
    }

    wait(1s)
    for core in second.texts(css(".caption b")) {
      expect years_of(first, core) == years_of(second, core)
    }

    expect own_state(first) == ["false", "2001", "Drill West 12–22 m", "Surface core", "off"]
    expect second.is_checked(play.raft_switch)
  }
}

test "setting out again in another tab starts this one afresh, even in the same valley" {
  set_time_limit(2m)
  first = open_game()
  second = open_game()
  play.drill(first, "East", 10)
  settle_in(first)
  first.focus(play.handle("Core 1"))
  set_out(second, "First season", 1)
  wait(1s)
  expect own_state(first) == ["true", "", "Drill East 0–10 m", "Sled core", "on"]
}

test "with nothing drilled, setting out again in the same valley is only a move to another tab" {
  set_time_limit(2m)
  first = open_game()
  second = open_game()
  first.click(play.raft_switch)
  play.drag_to_year(first, "Sled core", 2010)
  wait(1s)
  set_out(second, "First season", 1)
  wait(1s)
  expect play.year_of(first, "Sled core") == 2005
  expect not first.is_checked(play.raft_switch) and first.is_disabled("Undo")
}

test "on New Year's Eve, the surface has the year of the player's own calendar" {
  (zone, year) = each(("America/Los_Angeles", 2027), ("Europe/Paris", 2028))
  tab = open_blank_tab()
  tab.set_time_zone(zone)

  // It's then 02:00 UTC on 1 January 2028.
  wait(24h * 305 + 17h)
  tab.visit("/")
  expect years_of(tab, "Surface core") == "{year} to {year - 9}"
}

test "a damaged save gives a fresh start" {
  tab = open_game()
  illegal = `{"level":"expert","number":3,"this_year":2027,"drilled":[],"starts":[4],"answer":null}`
  for text in ["nonsense", illegal] {
    play.load_save(tab, text)
    expect tab.is_visible("First season · Valley 1")
  }
}
